import random
import ../test/support/sums { sum_of_races }
import ./fast/flight { Flight }
import ./fast/squad { squad_size }
import ./plain/race as plain
import ./samples { RaceInputs, any_race, any_straight_start }

fn plain_series(inputs: RaceInputs, races: Size, first: Size = 0) -> List<Score> {
  RaceInputs { course, weather, programs, settings } = inputs
  sum_of_races(weather, programs, first, races, (gusts, fleet) => {
    plain.race(course, gusts, fleet, SailingSettings(settings))
  })
}

fn expect_plain_flight(inputs: RaceInputs, flight: Flight) {
  routines = inputs.programs.map(program => Routine(program))
  expect flight.sail(inputs.course, inputs.weather, routines, SailingSettings(inputs.settings))
    == plain_series(inputs, flight.races, flight.first)
}

test "a series adds up the plain races" (seed: u32) {
  var rng = random.new(seed)
  (boats, ticks, races) = (rng.below(6), rng.below(120), rng.below(70))
  inputs = any_race(edit rng, boats, ticks)
  RaceInputs { course, weather, programs, settings } = inputs
  tolerant = Settings { ..settings, tolerance: [0, rng.between(1, 10_000)][rng.below(2)] }
  expect series(course, weather, programs, races, tolerant) == plain_series(inputs, races)
}

test "a series that starts along the wind adds up the plain races" (seed: u32) {
  var rng = random.new(seed)
  inputs = any_straight_start(edit rng, 6, 120)
  RaceInputs { course, weather, programs, settings } = inputs
  expect series(course, weather, programs, 33, settings) == plain_series(inputs, 33)
}

test "a flight of several heats adds up the plain races" (seed: u32) {
  var rng = random.new(seed)
  inputs = any_race(edit rng, 3, 60)
  expect_plain_flight(inputs, Flight { first: 0, races: rng.between(40, squad_size) })
}

test "a flight of a large fleet adds up the plain races" (seed: u32) {
  var rng = random.new(seed)
  boats = rng.between(13, 20)
  inputs = any_race(edit rng, boats, 40)
  expect_plain_flight(inputs, Flight { first: 0, races: 2 })
}

test "however late in a series, a race has its own gusts and berths" (seed: u32) {
  var rng = random.new(seed)
  first = rng.below(1 << rng.between(1, 55))
  RaceInputs { course, programs, .. } = any_race(edit rng, 5, 0)
  (weather, settings) = (Weather { seed: rng.next() }, Settings { time_limit: 5s })
  inputs = RaceInputs { course, weather, programs, settings }

  expect_plain_flight(inputs, Flight { first, races: 4 })
  expect score_race(course, weather, programs, first, SailingSettings(settings))
    == plain_series(inputs, 1, first)
}
