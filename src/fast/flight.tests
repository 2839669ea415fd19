test "the flights have each race once, and none has more than a squad holds" (extra: u16) {
  var next = 0
  for flight in flights(1 + Int(extra)) {
    expect flight.first == next and 0 < flight.races <= squad_size
    next += flight.races
  }

  expect next == 1 + Int(extra)
}
