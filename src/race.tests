import random
import ./samples { Contest, any_contest }

fn expect_plain_race(contest: Contest) {
  Contest { course, weather, programs, settings } = contest
  expect race_in_rows(course, weather, programs, settings)
    == plain.race(course, weather, programs, settings)
}

test "a small fleet's race is the plain one" (seed: u32) {
  var rng = random.new(seed)
  (boats, ticks) = (rng.below(7), rng.below(300))
  expect_plain_race(any_contest(edit rng, boats, ticks))
}

test "a fleet of several rows has the plain race" (seed: u32) {
  var rng = random.new(seed)
  boats = rng.between(15, 35)
  expect_plain_race(any_contest(edit rng, boats, 60))
}
