import ./course { Line }
import ./geometry { Point }
import ./samples { at, triangle }

// Its start line is so many millimeters long.
fn stage(line: Int, races: Size, limit: Size? = none) -> Stage {
  start = Line { from: at(0, 80), to: Point { x: line, y: 80_000 } }
  course = Course(at(100, 100), start, [], triangle().finish)
  Stage { course, weather: Weather {}, races, limit }
}

fn span(first: Size, last: Size) -> List<Size> {
  List.filled_by(last - first + 1, at => Size(first + at))
}

test "thirteen entries on a line for twelve sail in two groups, unless the limit is lower" {
  stages = [stage(24_000, 3, each(none, some(20)))]
  expect groups(13, stages, 0, 0) == [span(0, 6), span(7, 12)]
  expect groups(13, stages, 2, 0) == [span(2, 8), span(9, 12) + span(0, 1)]
  expect groups(13, stages, 3, 0) == []
  expect groups(13, [stage(24_000, 3, 5)], 0, 0) == [span(0, 4), span(5, 8), span(9, 12)]
}

test "a group needs 2 m for each boat, and one boat fits any line" {
  expect groups(3, [stage(each(0, 1999, 3999), 1)], 0, 0) == [span(0, 0), span(1, 1), span(2, 2)]
  expect groups(3, [stage(each(4000, 5999), 1)], 0, 0) == [span(0, 1), span(2, 2)]
  expect groups(3, [stage(6000, 1)], 0, 0) == [span(0, 2)]
  expect groups(0, [stage(6000, 1)], 0, 0) == []
}

test "races are numbered straight through the stages, however many they have" {
  stages = [stage(24_000, 0, 1), stage(24_000, 2, 2), stage(24_000, 0, 1), stage(24_000, 1)]
  expect List.filled_by(4, race => groups(6, stages, race, 0).size) == [3, 3, 1, 0]
  expect groups(6, stages, 2, 0) == [span(2, 5) + span(0, 1)]
  expect groups(6, [], 0, 0) == []

  endless = List.filled(200, stage(24_000, 1 << 56))
  expect groups(6, endless, 1 << 56, 7) == [lineup(7, 6, 1 << 56)]
}

test "the groups are the lineup, cut evenly into as few as fit" (
  entries: u8,
  line: u16,
  limit: u8?,
  race: u16,
  seed: u64,
) {
  stages = [stage(line, 1 << 16, limit.map(boats => Size(boats)))]
  if limit == 0 {
    expect groups(entries, stages, race, seed) fails :zero_limit(0)
    return
  }

  drawn = groups(entries, stages, race, seed)
  expect drawn.flat_map(group => group) == lineup(seed, entries, race)
  if entries == 0 { return }

  most = min(max(Int(line) / 2000, 1), Int(limit else entries))
  sizes = drawn.map(group => group.size)
  expect sizes.reversed().is_sorted() and sizes.all(size => sizes[0] - 1 <= size <= most)
  expect (drawn.size - 1) * most < entries
}

test "any race's groups are refused for the first stage whose limit is 0" {
  stages = [stage(24_000, 2), stage(24_000, each(0, 2), 0), stage(24_000, 2, 0)]
  expect groups(each(0, 6), stages, each(0, 5, 6), 0) fails :zero_limit(1)
}
