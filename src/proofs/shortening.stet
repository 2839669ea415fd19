// Why a shortened track earns what the whole one did.

part of shortening

// It goes through the same gates in the same order, and finishes when the whole track does.
pub spec fn earns_the_same(course: Course, track: [Fix], whole: [Fix]) -> Bool {
  crossings_along(course, track) == crossings_along(course, whole)
    and finish_of(course, track) == finish_of(course, whole)
    and if goes_on_after_finishing(course, track) { goes_on_after_finishing(course, whole) }
}

spec fn changes_nothing(course: Course, from: Fix, to: Fix) -> Bool {
  opaque

  crossings(course.gates, from.position, to.position) == []
    and course.finish_crossing(from.position, to.position) is none
}

// A run is one of the whole track's moves, or else neither it nor those that it replaces change
// anything.
proof fn a_run_earns_the_same(course: Course, kept: [Fix], whole: [Fix], from: Int, to: Int) {
  require 0 <= from < to < whole.size <= 1 << 48, 0 < kept.size <= from + 1
  require kept.last() == whole[from], earns_the_same(course, kept, whole[..from + 1])
  require if to > from + 1 {
    changes_nothing(course, whole[from], whole[to])
      and every tick in from..to { changes_nothing(course, whole[tick], whole[tick + 1]) }
  }

  claim earns_the_same(course, kept + [whole[to]], whole[..to + 1])

  (longer, sailed) = (kept + [whole[to]], whole[..to + 1])
  prove longer[..kept.size] == kept and sailed[..to] == whole[..to]
  prove every end in 0..=kept.size { longer[..end] == kept[..end] }
  prove every end in 0..=from + 1 { sailed[..end] == whole[..from + 1][..end] }
  if to > from + 1 { quiet_moves_cross_nothing(course, whole, from, to) }
}

proof fn quiet_moves_cross_nothing(course: Course, whole: [Fix], from: Int, to: Int) {
  require 0 <= from <= to < whole.size
  require every tick in from..to { changes_nothing(course, whole[tick], whole[tick + 1]) }
  claim crossings_along(course, whole[..to + 1]) == crossings_along(course, whole[..from + 1])
  decreases to - from

  if to > from { quiet_moves_cross_nothing(course, whole, from, to - 1) }
}
