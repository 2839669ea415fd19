// Compares whole races and series with the plain race. Unlike a test, a script runs the processor's
// vector instructions. A panic fails it.

import regatta { Course, Settings, Weather }
import ../bench/entries
import ../src/plain/race as plain
import ../src/settings { SailingSettings }
import ./support/fixtures { crowded_run }
import ./support/sums { sum_of_races }

const races = 70

fn main() {
  fleet = entries.fleet()
  for (buoys, weather) in [
    (3, Weather {}),
    (4, Weather { from: regatta.degrees(200), speed: 10_000, gusts: 40 }),
    (5, Weather { from: regatta.degrees(75), speed: 2000, gusts: 3 }),
  ] {
    compare(entries.course(buoys), weather, fleet, Settings {})
  }

  // These fleets take several rows, and the last is too large for a heat.
  for (boats, settings) in [
    (17, Settings { cycles_per_tick: 350, time_limit: 1m, penalty: 0s }),
    (40, Settings { cycles_per_tick: 23, time_limit: 45.05s, penalty: 1.7s }),
    (65, Settings { time_limit: 30s, penalty: 1h }),
  ] {
    crowd = List.filled_by(boats, boat => fleet[boat % fleet.size])
    compare(crowded_run(boats), Weather { speed: 8000 }, crowd, settings)
  }
}

fn compare(course: Course, weather: Weather, fleet: [regatta.Program], settings: Settings) {
  scores = sum_of_races(weather, fleet, 0, races, (gusts, lineup) => {
    report = plain.race(course, gusts, lineup, SailingSettings(settings))
    if regatta.race(course, gusts, lineup, settings) != report {
      panic("the race with seed {gusts.seed} isn't the plain one")
    }

    report
  })

  if scores.sum(score => score.finishes) == 0 or scores.sum(score => score.penalties) == 0 {
    panic("these races don't try the scoring")
  }

  if regatta.series(course, weather, fleet, races, settings) != scores {
    panic("the series isn't their sum")
  }
}
