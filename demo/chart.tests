import system { FakeLog, FakeStdout }

test "the chart has every track, buoy and foul" {
  course = club.course()
  report = regatta.race(course, Weather { seed: 1 }, club.fleet())
  svg = chart(course, report).text()
  expect svg.count("<polyline") == 6
  expect svg.count("<circle") == 3 + report.penalties.size
  expect svg.contains("<circle cx='600' cy='200'")  // The first buoy is near the top.
}

fn printed_chart() -> Text {
  var stdout = FakeStdout.new()
  code = with Console = edit stdout, Log = FakeLog.new() { main() }
  expect code == 0
  stdout.out.utf8_lossy()
}

test "the demo draws every fix that a tolerance of 100 mm leaves" {
  svg = printed_chart()
  settings = Settings { tolerance: 100 }
  for track in regatta.race(club.course(), Weather { seed: 1 }, club.fleet(), settings).tracks {
    points = track.map(fix => "{fix.position.x / 100},{(100_000 - fix.position.y) / 100} ")
    expect svg.contains("<polyline points='{points.join("")}'")
  }
}

test "the demo rings each foul where the offender's whole track has it" {
  svg = printed_chart()
  whole = regatta.race(club.course(), Weather { seed: 1 }, club.fleet())
  expect svg.count("r='10'") == 7
  for foul in whole.penalties {
    at = pixel(club.course(), whole.tracks[foul.offender][foul.tick].position)
    color = colors[foul.offender]
    expect svg.contains("<circle cx='{at.x}' cy='{at.y}' r='10' fill='none' stroke='{color}'")
  }
}
