// Sails series on the club's course that are too long for a test. A panic fails the script.

import regatta { Program, Weather }
import ../demo/club
import ./support/fixtures { coots_then_grebes }
import ./support/sums { sum_of_races }

fn main() {
  check_twins()
  for races in [20, 512] { check_sum(club.fleet(), races) }
}

// Entries with the same program have to score alike, wherever they're entered.
fn check_twins() {
  scores = regatta.series(club.course(), Weather {}, coots_then_grebes(), 6000)
  for twins in scores.chunks(3) {
    points = twins.map(score => score.points).sorted()
    if points[2] * 100 > points[0] * 104 { panic("the same program scores {points}") }
    Console.print("The same program scores {points}.")
  }
}

// A series has to score the same as its races do, when each is sailed as README.md shows.
fn check_sum(fleet: [Program], races: Size) {
  (course, weather) = (club.course(), Weather {})
  scores =
    sum_of_races(weather, fleet, 0, races, (gusts, boats) => regatta.race(course, gusts, boats))
  if regatta.series(course, weather, fleet, races) != scores {
    panic("a series of {races} races isn't their sum")
  }
}
