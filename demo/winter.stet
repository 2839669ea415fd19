// Sails the winter contest, and prints its table.

import regatta { RaceResult, Settings, Stage, Weather }
import ./club { names }

fn stages() -> List<Stage> {
  gale = Weather { from: regatta.degrees(270), speed: 8000, seed: 200 }
  [
    Stage { course: club.course(), weather: Weather {}, races: 6, limit: 3 },
    Stage { course: club.course(), weather: Weather { speed: 6000, seed: 100 }, races: 3 },
    Stage { course: club.sprint(), weather: gale, settings: Settings { penalty: 5s }, races: 3 },
  ]
}

fn main() {
  Console.print("Rank Boat           Net     Total      Wins  Finishes Penalties  Scores")
  for row in regatta.contest(club.fleet(), stages(), discards: 2) {
    boat = "{row.rank}".pad_end(5) + names[row.entry].pad_end(8)
    columns = [row.net_points, row.total_points, row.wins, row.finishes, row.penalties]
    totals = columns.map(number => "{number}".pad_start(10)).join("")
    Console.print("{boat}{totals}  {row.results.map(score).join(" ")}")
  }
}

// A dropped score is in brackets.
fn score(race: RaceResult) -> Text {
  if race.is_dropped { "({race.points})" } else { "{race.points}" }
}
