import random
import ./fast/flight { Flight }
import ./fast/squad { squad_size }
import ./plain/race as plain
import ./samples { Contest, any_contest, any_straight_start }

fn plain_series(contest: Contest, races: Size, first: Size = 0) -> List<Score> {
  Contest { course, weather, programs, settings } = contest
  var scores = List.filled(programs.size, Score {})
  for number in first..first + races {
    entries = lineup(weather.seed, programs.size, number)
    gusts = Weather { ..weather, seed: weather.seed +% u64(number) }
    report = plain.race(course, gusts, entries.map(entry => programs[entry]), settings)
    for penalty in report.penalties { scores[entries[penalty.offender]].penalties += 1 }
    for standing in report.order {
      edit score = scores[entries[standing.boat]]
      score.points += standing.place
      if standing.outcome is :finished(_) {
        score.finishes += 1
        if standing.place == 1 { score.wins += 1 }
      }
    }
  }

  scores
}

test "a series adds up the plain races" (seed: u32) {
  var rng = random.new(seed)
  (boats, ticks, races) = (rng.below(6), rng.below(120), rng.below(70))
  contest = any_contest(edit rng, boats, ticks)
  Contest { course, weather, programs, settings } = contest
  tolerant = Settings { ..settings, tolerance: [0, rng.between(1, 10_000)][rng.below(2)] }
  expect series(course, weather, programs, races, tolerant) == plain_series(contest, races)
}

test "a series that starts along the wind adds up the plain races" (seed: u32) {
  var rng = random.new(seed)
  contest = any_straight_start(edit rng, 6, 120)
  Contest { course, weather, programs, settings } = contest
  expect series(course, weather, programs, 33, settings) == plain_series(contest, 33)
}

test "a flight of several heats adds up the plain races" (seed: u32) {
  var rng = random.new(seed)
  contest = any_contest(edit rng, 3, 60)
  Contest { course, weather, programs, settings } = contest
  flight = Flight { first: 0, races: rng.between(40, squad_size) }
  expect flight.sail(course, weather, programs.map(program => Routine(program)), settings)
    == plain_series(contest, flight.races)
}

test "a flight of a large fleet adds up the plain races" (seed: u32) {
  var rng = random.new(seed)
  boats = rng.between(13, 20)
  contest = any_contest(edit rng, boats, 40)
  Contest { course, weather, programs, settings } = contest
  flight = Flight { first: 0, races: 2 }
  expect flight.sail(course, weather, programs.map(program => Routine(program)), settings)
    == plain_series(contest, flight.races)
}

test "however late in a series, a race has its own gusts and berths" (seed: u32) {
  var rng = random.new(seed)
  first = rng.below(1 << rng.between(1, 55))
  Contest { course, programs, .. } = any_contest(edit rng, 5, 0)
  (weather, settings) = (Weather { seed: rng.next() }, Settings { time_limit: 5s })
  contest = Contest { course, weather, programs, settings }

  flight = Flight { first, races: 4 }
  expect flight.sail(course, weather, programs.map(program => Routine(program)), settings)
    == plain_series(contest, flight.races, first)
  expect sail_alone(course, weather, programs, first, settings) == plain_series(contest, 1, first)
}
