fn lineups(seed: u64, entries: Size, races: Size) -> List<List<Size>> {
  List.filled_by(races, race => lineup(seed, entries, race))
}

test "over many rounds, each entry has each berth equally often, and its neighbors change" {
  var berths = [[0; 6]; 6], just_before = [[0; 6]; 6]
  for order in lineups(0, 6, 6000) {
    for berth, entry in order {
      berths[entry][berth] += 1
      if order.get(berth + 1) is some(next) { just_before[entry][next] += 1 }
    }
  }

  expect berths == [[1000; 6]; 6]
  for one in 0..6 {
    for other in 0..6 {
      expect one == other or 700 <= just_before[one][other] <= 1300
    }
  }
}

test "the seed changes the later rounds, and not the first" {
  (zero, one) = (lineups(0, 6, 6000), lineups(1, 6, 6000))
  expect zero[..6] == one[..6] and zero[6..] != one[6..]
}

test "the first round starts from the order of entry, and the second doesn't" (seed: u64) {
  entered = List.filled_by(20, entry => Size(entry))
  expect lineup(seed, 20, 0) == entered and lineup(seed, 20, 20) != entered
}

test "within a round, the first boat moves to the end of the line" (
  seed: u64,
  entries: u8,
  race: Size,
) {
  if entries == 0 or race % entries == 0 { return }

  before = lineup(seed, entries, race - 1)
  expect lineup(seed, entries, race) == before[1..] + before[..1]
}

// Each of so many outcomes has to come about 1,000 times. Chance alone moves that by about 30.
fn expect_even(outcomes: Int, outcome: fn(Size) -> List<Size>) {
  var counts = Map<List<Size>, Int>()
  for trial in 1..=1000 * outcomes { counts.increment(outcome(trial)) }
  expect counts.size == outcomes and counts.all((_, count) => 870 <= count <= 1130)
}

test "no order is favored, from round to round or from seed to seed" {
  expect_even(24, round => lineup(0, 4, 4 * round))
  expect_even(24, seed => lineup(u64(seed), 4, 4))
}

test "a shuffle tells nothing of the next round's, or of the next seed's" {
  expect_even(36, round => lineup(0, 3, 3 * round) + lineup(0, 3, 3 * round + 3))
  expect_even(36, round => lineup(0, 3, 3 * round + 3) + lineup(1, 3, 3 * round))
}

// A change to the draw changes the club's past results.
test "the second round's draw for the demo's contest" {
  expect lineup(0, 6, 6) == [0, 1, 3, 5, 4, 2]
}
