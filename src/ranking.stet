// A contest's table: which scores each entry drops, and who ranks ahead of whom.

import ./standings { Outcome }

// How an entry did in one race. The group and the berth count from 0.
pub data RaceResult {
  group: Size,
  berth: Size,
  place: Int,
  outcome: Outcome,
  penalties: Int,
  points: Int,
  is_dropped: Bool = false,
}

// Ranks start at 1. Only the net points leave out the dropped races.
pub data Row {
  entry: Size,
  rank: Int,
  net_points: Int,
  total_points: Int,
  wins: Int,
  finishes: Int,
  penalties: Int,
  results: List<RaceResult>,  // one for each race, in order
}

// Takes each entry's results, and returns the rows from first to last.
pub fn rank_entries(results: [List<RaceResult>], discards: Size) -> List<Row> {
  var rows = List.filled_by(results.size, entry => Row.of(entry, results[entry], discards))
  rows.sort_by(row => row.merit())

  // A row that ties with the one above shares its rank.
  for at in 1..rows.size {
    rows[at].rank = if rows[at - 1].merit() < rows[at].merit() { at + 1 } else { rows[at - 1].rank }
  }

  rows
}

// An entry's row, before it has been compared with any other.
fn Row.of(entry: Size, sailed: [RaceResult], discards: Size) -> Row {
  results = with_discards(sailed, discards)
  Row {
    entry,
    rank: 1,
    net_points: kept_scores(results).sum(),
    total_points: results.sum(race => race.points),
    wins: results.count(race => race.outcome is :finished(_) and race.place == 1),
    finishes: results.count(race => race.outcome is :finished(_)),
    penalties: results.sum(race => race.penalties),
    results,
  }
}

// Drops the highest scores. The sort is stable, so the earliest of equal ones goes first.
fn with_discards(sailed: [RaceResult], discards: Size) -> List<RaceResult> {
  require discards <= sailed.size

  var worst_first = List.filled_by(sailed.size, race => Size(race)), results = copy sailed
  worst_first.sort_with((a, b) => sailed[a].points > sailed[b].points)
  for at, race in worst_first { results[race].is_dropped = at < discards }
  results
}

fn kept_scores(results: [RaceResult]) -> List<Int> {
  results.filter(race => not race.is_dropped).map(race => race.points)
}

// What a row is ranked by. The first difference decides, for the lower number.
fn Row.merit(self) -> (Int, List<Int>, List<Int>) {
  (@net_points, kept_scores(@results).sorted(), @results.map(race => race.points).reversed())
}
