// Contests between the club's skippers, with the tables that the club worked out.

import regatta { Finish, Program, Row, Stage, Weather }
import ../test/support/fixtures { coots_then_grebes }
import ./club

fn coot() -> Program { club.fleet()[0] }
fn grebe() -> Program { club.fleet()[1] }

fn stage(races: Size, limit: Size? = none, weather: Weather = Weather {}) -> Stage {
  Stage { course: club.course(), weather, races, limit }
}

// The rank, the entry, its scores with the dropped ones in brackets, and its net and total points.
fn line(row: Row) -> Text {
  scores =
    row.results.map(race => if race.is_dropped { "({race.points})" } else { "{race.points}" })
  "{row.rank} | {row.entry} | {scores.join(" ")} | {row.net_points} | {row.total_points}"
}

test "the club's line has room for twelve, so thirteen sail in two groups" {
  expect regatta.groups(12, [stage(3)], 0).size == 1
  expect regatta.groups(13, [stage(3)], 2) == [[2, 3, 4, 5, 6, 7, 8], [9, 10, 11, 12, 0, 1]]
}

test "a tie goes to the lowest score, however the races are split into stages" {
  rows = regatta.contest(coots_then_grebes(), [stage(6)])
  expect rows.map(row => (row.rank, Int(row.entry), row.net_points))
    == [(1, 0, 11), (2, 2, 21), (3, 5, 21), (4, 1, 22), (5, 4, 25), (6, 3, 26)]
  expect regatta.contest(coots_then_grebes(), [stage(2), stage(0), stage(4)]) == rows
}

test "one discard makes a three-way tie, which the kept scores break" {
  expect regatta.contest(coots_then_grebes(), [stage(6)], discards: 1).map(line) == [
    "1 | 0 | 1 1 2 2 1 (4) | 7 | 11",
    "2 | 1 | (6) 2 1 1 6 6 | 16 | 22",
    "3 | 2 | (5) 3 4 3 5 1 | 16 | 21",
    "4 | 5 | 2 (5) 3 4 4 3 | 16 | 21",
    "5 | 4 | 3 (6) 5 6 3 2 | 19 | 25",
    "6 | 3 | 4 4 (6) 5 2 5 | 20 | 26",
  ]
}

test "a boat that doesn't finish scores one more than the race's largest group" {
  stages = [stage(2, limit: 3), stage(3, weather: Weather { speed: 6000, seed: 100 })]
  rows = regatta.contest([coot(), grebe(), coot(), grebe(), Program([])], stages, discards: 1)
  expect rows.map(row => "{line(row)} | {row.wins} | {row.finishes} | {row.penalties}") == [
    "1 | 2 | 1 (2) 1 2 1 | 5 | 7 | 3 | 5 | 2",
    "2 | 3 | 1 1 3 1 (4) | 6 | 10 | 3 | 5 | 1",
    "3 | 0 | (3) 1 2 3 2 | 8 | 11 | 1 | 5 | 3",
    "4 | 1 | 2 3 (4) 4 3 | 12 | 16 | 0 | 5 | 2",
    "5 | 4 | 4 4 (6) 6 6 | 20 | 26 | 0 | 0 | 2",
  ]

  expect rows[4].results[0]
    is regatta.RaceResult { group: 1, berth: 1, place: 2, outcome: :unfinished(_), .. }
  fouled = rows[0].results[1]
  expect fouled is regatta.RaceResult { group: 0, berth: 1, penalties: 1, .. }
  expect fouled.outcome == :finished(Finish { elapsed: 231.9203s, corrected: 241.9203s })
}

test "with the same scores, the last race decides" {
  rows = regatta.contest([coot(), coot()], [stage(2, weather: Weather { seed: 2 })])
  expect rows.map(line) == ["1 | 0 | 2 1 | 3 | 3", "2 | 1 | 1 2 | 3 | 3"]
}

test "boats that finish alone all win, and share a rank" {
  rows = regatta.contest([coot(), grebe(), Program([])], [stage(2, limit: 1)])
  expect rows.map(line) == ["1 | 0 | 1 1 | 2 | 2", "1 | 1 | 1 1 | 2 | 2", "3 | 2 | 2 2 | 4 | 4"]
  expect rows.map(row => row.wins) == [2, 2, 0]
}
