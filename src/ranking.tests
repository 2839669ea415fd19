import random
import ./standings { Finish, Progress }

fn finish(place: Int) -> RaceResult {
  outcome = Outcome.finished(Finish { elapsed: 1m, corrected: 1m })
  RaceResult { group: 0, berth: 0, place, outcome, penalties: 0, points: place }
}

fn table_of(scores: List<List<Int>>, discards: Size = 0) -> List<Row> {
  rank_entries(scores.map(places => places.map(place => finish(place))), discards)
}

fn entries_and_ranks(scores: List<List<Int>>, discards: Size = 0) -> List<(Int, Int)> {
  table_of(scores, discards).map(row => (Int(row.entry), row.rank))
}

test "the highest scores are dropped, and the earliest of equal ones first" {
  row = table_of([[3, 1, 3, 5, 3]], 3)[0]
  expect row.results.map(race => race.is_dropped) == [true, false, true, true, false]
  expect (row.net_points, row.total_points) == (4, 15)
}

test "only the net points leave out dropped races, and only a finisher wins" {
  stranded = Outcome.unfinished(Progress { buoys: 0, distance_left: 5 })
  results: List<RaceResult> = [
    RaceResult { ..finish(1), penalties: 2 },
    RaceResult { ..finish(1), outcome: stranded, penalties: 1, points: 4 },
    finish(2),
    finish(1),
  ]

  row = rank_entries([results], 3)[0]
  expect (row.net_points, row.total_points, row.wins, row.finishes, row.penalties)
    == (1, 8, 2, 3, 3)
}

test "net points come first, then the best kept scores, and then the latest races" {
  expect entries_and_ranks([[1, 6], [3, 3]]) == [(1, 1), (0, 2)]
  expect entries_and_ranks([[1, 3, 3], [2, 1, 4]]) == [(1, 1), (0, 2)]
  expect entries_and_ranks([[1, 2, 3], [2, 1, 3]]) == [(1, 1), (0, 2)]
}

test "a dropped score only breaks a tie among the latest races" {
  expect entries_and_ranks([[5, 1, 2], [9, 2, 1]], 1) == [(1, 1), (0, 2)]
  expect entries_and_ranks([[1, 2, 9], [1, 2, 5]], 1) == [(1, 1), (0, 2)]
}

test "entries that are still tied share a rank, in the order of entry" {
  expect entries_and_ranks([[2], [1], [3], [2], [1]]) == [(1, 1), (4, 1), (0, 3), (3, 3), (2, 5)]
  expect entries_and_ranks([[], []]) == [(0, 1), (1, 1)]
  expect entries_and_ranks([]) == []
}

// The rules as the club words them, one score at a time.
fn plain_kept(scores: [Int], discards: Size) -> List<Int> {
  var kept = copy scores
  for _ in 0..discards {
    highest = kept.find_where(score => kept.all(other => other <= score)) else panic("none is left")
    _ = kept.remove(highest)
  }

  kept
}

fn plainly_beats(ours: [Int], theirs: [Int], discards: Size) -> Bool {
  (a, b) = (plain_kept(ours, discards).sorted(), plain_kept(theirs, discards).sorted())
  if a.sum() != b.sum() { return a.sum() < b.sum() }
  for at in 0..a.size {
    if a[at] != b[at] { return a[at] < b[at] }
  }

  for race in reverse 0..ours.size {
    if ours[race] != theirs[race] { return ours[race] < theirs[race] }
  }

  false
}

test "a table full of ties follows the plain rules" (seed: u32) {
  var rng = random.new(seed)
  (entries, races) = (rng.below(40), rng.between(1, [3, 6, 30][rng.below(3)]))
  discards = rng.below(races)
  scores = List.filled_by(entries, _ => List.filled_by(races, _ => Int(rng.between(1, 4))))
  ranks = scores.map(ours => 1 + scores.count(theirs => plainly_beats(theirs, ours, discards)))

  rows = table_of(scores, discards)
  expect rows.map(row => (row.rank, Int(row.entry)))
    == List.filled_by(entries, entry => (ranks[entry], Int(entry))).sorted()
  for row in rows {
    expect row.results.map(race => race.points) == scores[row.entry]
    expect kept_scores(row.results) == plain_kept(scores[row.entry], discards)
  }
}
