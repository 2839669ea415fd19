import regatta { Weather }

test "the entries are all different, and have 50 to 250 instructions" {
  programs = sources().map(source => regatta.assemble(source))
  expect Set.of(programs).size == 12
  expect programs.all(bytes => 50 <= bytes.size / 2 <= 250)
}

test "all but the last get around the course" {
  report = regatta.race(course(3), Weather {}, fleet())
  stranded = report.order.filter(standing => standing.outcome is :unfinished(_))
  expect stranded.map(standing => Int(standing.boat)) == [11]
}
