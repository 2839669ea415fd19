test "the chart has every track, buoy and foul" {
  course = club.course()
  report = regatta.race(course, Weather { seed: 1 }, club.fleet())
  svg = chart(course, report).text()
  expect svg.count("<polyline") == 6
  expect svg.count("<circle") == 3 + report.penalties.size
  expect svg.contains("<circle cx='600' cy='200'")  // The first buoy is near the top.
}
