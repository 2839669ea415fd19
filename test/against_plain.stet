// Compares whole races and series with the plain race. Unlike a test, a script runs the processor's
// vector instructions. A panic fails it.

import regatta { Weather }
import ../bench/entries
import ../src/plain

const races = 70

fn main() {
  fleet = entries.fleet()
  for (buoys, weather) in [
    (3, Weather {}),
    (4, Weather { from: regatta.degrees(200), speed: 10_000, gusts: 40 }),
    (5, Weather { from: regatta.degrees(75), speed: 2000, gusts: 3 }),
  ] {
    compare(entries.course(buoys), weather, fleet)
  }
}

fn compare(course: regatta.Course, weather: Weather, fleet: [regatta.Program]) {
  var scores = List.filled(fleet.size, regatta.Score {})
  for number in 0..races {
    shift = number % fleet.size
    (lineup, gusts) = (fleet[shift..] + fleet[..shift], Weather { ..weather, seed: u64(number) })
    report = plain.race(course, gusts, lineup)
    if regatta.race(course, gusts, lineup) != report { panic("race {number} isn't the plain one") }

    for foul in report.penalties { scores[(foul.offender + shift) % fleet.size].penalties += 1 }
    for standing in report.order {
      edit score = scores[(standing.boat + shift) % fleet.size]
      score.points += standing.place
      if standing.outcome is :finished(_) {
        score.finishes += 1
        score.wins += Int(standing.place == 1)
      }
    }
  }

  if regatta.series(course, weather, fleet, races) != scores { panic("the series isn't their sum") }
}
