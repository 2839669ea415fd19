// A contest's table: which scores each entry drops, and who ranks ahead of whom.

part proofs/ranking

import ./standings { Outcome }

// How an entry did in one race. The group and the berth count from 0.
pub data RaceResult {
  group: Size,
  berth: Size,
  place: Int,
  outcome: Outcome,
  penalties: Int,
  points: Int,
  is_dropped: Bool = false,
}

// Ranks start at 1. Only the net points leave out the dropped races.
pub data Row {
  entry: Size,
  rank: Int,
  net_points: Int,
  total_points: Int,
  wins: Int,
  finishes: Int,
  penalties: Int,
  results: List<RaceResult>,  // one for each race, in order
}

// It has these results with the highest scores dropped, and its totals are theirs.
pub spec fn Row.is_scored_from(self, sailed: [RaceResult], discards: Int) -> Bool {
  are_discarded(@results, sailed, discards)
    and @net_points == @results.sum(race => if race.is_dropped { 0 } else { race.points })
    and @total_points == @results.sum(race => race.points)
    and @wins == @results.count(race => race.place == 1 and race.outcome is :finished(_))
    and @finishes == @results.count(race => race.outcome is :finished(_))
    and @penalties == @results.sum(race => race.penalties)
}

// No kept score is higher than a dropped one, or as high and earlier.
pub spec fn are_discarded(results: [RaceResult], sailed: [RaceResult], discards: Int) -> Bool {
  results.size == sailed.size
    and results.count(race => race.is_dropped) == discards
    and (every at, race in results {
      race == RaceResult { ..sailed[at], is_dropped: race.is_dropped }
    })
    and every at, dropped in results {
      every other, kept in results {
        if dropped.is_dropped and not kept.is_dropped {
          dropped.points > kept.points or (dropped.points == kept.points and at < other)
        }
      }
    }
}

// Whether one row is better than another. It's the club's rule, written apart from `merit`.
pub spec fn Row.did_better(self, other: Row) -> Bool {
  (ours, theirs) = (@kept_from_lowest(), other.kept_from_lowest())
  if @net_points != other.net_points { return @net_points < other.net_points }
  if ours != theirs { return ours < theirs }
  @scores_from_last() < other.scores_from_last()
}

pub spec fn Row.kept_from_lowest(self) -> List<Int> {
  @results.filter(race => not race.is_dropped).map(race => race.points).sorted()
}

pub spec fn Row.scores_from_last(self) -> List<Int> { @results.map(race => race.points).reversed() }

// Nobody is listed or ranked ahead of an entry that did better, and a rank counts just those that
// did. Entries that share a rank are in the order of entry.
pub spec fn is_in_rank_order(rows: [Row]) -> Bool {
  every at, row in rows {
    row.rank == 1 + rows.count(other => other.did_better(row)) and every earlier in 0..at {
      above = rows[earlier]
      not row.did_better(above)
        and if above.did_better(row) {
          above.rank < row.rank
        } else {
          above.rank == row.rank and above.entry < row.entry
        }
    }
  }
}

pub spec fn has_a_row_for_each(rows: [Row], entries: Int) -> Bool {
  rows.size == entries
    and rows.all_distinct(row => row.entry)
    and every row in rows { row.entry < entries }
}

// Takes each entry's results, and returns the rows from first to last.
pub fn rank_entries(results: [List<RaceResult>], discards: Size) -> List<Row> {
  claim has_a_row_for_each(result, results.size)
  claim every row in result { row.is_scored_from(results[row.entry], discards) }
  claim is_in_rank_order(result)

  var rows = List.filled_by(results.size, entry => Row.of(entry, results[entry], discards))
  sort_rows(edit rows)
  number_rows(edit rows)
  rows
}

fn sort_rows(edit rows: List<Row>) {
  proved require every at, row in rows { row.entry == at }
  claim is_permutation(rows, old rows)
  claim has_a_row_for_each(rows, (old rows).size)
  claim are_best_first(rows)

  prove every a in rows {
    every b in rows {
      every c in rows { are_comparable(a, b, c) }
    }
  } by {
    any_rows_are_comparable(a, b, c)
  }

  prove is_strict_weak_order(rows, (a, b) => a.beats(b))
  rows.sort_with((a, b) => a.beats(b))
}

// A row that ties with the one above shares its rank.
fn number_rows(edit rows: List<Row>) {
  proved require are_best_first(rows)
  claim rows.size == (old rows).size
  claim every at, row in rows { row == Row { ..(old rows)[at], rank: row.rank } }
  claim is_in_rank_order(rows)

  spec sorted = rows
  var rank = 1
  for at in 0..rows.size {
    invariant every k, row in rows { row == Row { ..sorted[k], rank: row.rank } }
    invariant rank == if at == 0 { 1 } else { rows[at - 1].rank }

    // The rows so far have their true ranks.
    invariant every k in 0..at { has_rank(sorted, k, rows[k].rank) }

    if at > 0 and rows[at - 1].beats(rows[at]) { rank = at + 1 }
    proof next_rank(sorted, at, if at == 0 { 1 } else { rows[at - 1].rank })
    rows[at].rank = rank
  }

  proof ranks_are_in_order(rows)
}

// An entry's row, before it has been compared with any other.
fn Row.of(entry: Size, sailed: [RaceResult], discards: Size) -> Row {
  claim result.entry == entry and result.rank == 1 and result.is_scored_from(sailed, discards)

  results = with_discards(sailed, discards)
  Row {
    entry,
    rank: 1,
    net_points: kept_scores(results).sum(),
    total_points: results.sum(race => race.points),
    wins: results.count(race => race.outcome is :finished(_) and race.place == 1),
    finishes: results.count(race => race.outcome is :finished(_)),
    penalties: results.sum(race => race.penalties),
    results,
  }
}

// Drops the highest scores. The sort is stable, so the earliest of equal ones goes first.
fn with_discards(sailed: [RaceResult], discards: Size) -> List<RaceResult> {
  require discards <= sailed.size
  claim are_discarded(result, sailed, discards)

  var worst_first = List.filled_by(sailed.size, race => Size(race)), results = copy sailed
  worst_first.sort_with((a, b) => sailed[a].points > sailed[b].points)
  for at, race in worst_first {
    invariant every k, one in results {
      one == RaceResult { ..sailed[k], is_dropped: one.is_dropped }
    }

    invariant every k in 0..at { results[worst_first[k]].is_dropped == (k < discards) }

    results[race].is_dropped = at < discards
  }

  spec all = List.filled_by(sailed.size, race => Size(race))
  prove results.count(one => one.is_dropped) == all.count(race => results[race].is_dropped)
  prove all.count(race => results[race].is_dropped)
    == worst_first.count(race => results[race].is_dropped)
  proof count_of_first(worst_first.map(race => results[race].is_dropped), discards)
  results
}

fn kept_scores(results: [RaceResult]) -> List<Int> {
  results.filter(race => not race.is_dropped).map(race => race.points)
}

fn Row.beats(self, other: Row) -> Bool {
  claim result == @did_better(other)

  @merit() < other.merit()
}

// What a row is ranked by. The first difference decides, for the lower number.
fn Row.merit(self) -> (Int, List<Int>, List<Int>) {
  (@net_points, kept_scores(@results).sorted(), @results.map(race => race.points).reversed())
}
