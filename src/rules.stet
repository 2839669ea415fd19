// The club's rules on which of two boats has right of way.

import ./boat { Side }
import ./geometry { Angle, Point, Vector, direction, quarter_turn, unit }
import ./wind { ticks_per_second }

// The first rule that tells two boats apart is the one that applies.
pub table Rule  | wording: Str {
  tacking       | "a boat that has just changed tack keeps clear"
  buoy_room     | "the second boat into a buoy's zone keeps clear"
  port_tack     | "a boat on port tack keeps clear of one on starboard"
  overtaking    | "a boat that's clear astern keeps clear"
  windward_boat | "a windward boat keeps clear of a leeward one"
}

pub const boat_length = 1000

// A tack or a gybe counts as just made for this long.
pub const tacking_ticks = 2 * ticks_per_second

pub data Zone { buoy: Point, entered: Int }

// All that the rules need to know about a boat.
pub data Situation {
  position: Point,
  heading: Angle,
  tack: Side,
  unsettled_ticks: Int = 0,  // how much longer its last tack counts against it
  zone: Zone? = none,
}

pub type Party = first | second

pub data Ruling { rule: Rule, priority: Party }

// Returns none only in a dead heat, where no rule can tell the boats apart.
pub fn right_of_way(first: Situation, second: Situation) -> Ruling? {
  // Away from tacks and buoys, starboard tack always has priority over port.
  claim if first.tack != second.tack
      and first.unsettled_ticks == second.unsettled_ticks
      and first.zone is none {
    result is some(ruling)
      and ruling.rule is :port_tack
      and (ruling.priority is :first) == (first.tack is :starboard)
  }

  if first.unsettled_ticks != second.unsettled_ticks {
    return decide(:tacking, first.unsettled_ticks < second.unsettled_ticks)
  }

  if first.zone is some(a)
      and second.zone is some(b)
      and a.buoy == b.buoy
      and a.entered != b.entered {
    return decide(:buoy_room, a.entered < b.entered)
  }

  if first.tack != second.tack { return decide(:port_tack, first.tack is :starboard) }

  is_first_ahead = second.is_clear_astern_of(first)
  if is_first_ahead != first.is_clear_astern_of(second) {
    return decide(:overtaking, is_first_ahead)
  }

  // Both boats' beams are used, so that neither one's heading matters more than the other's.
  to_windward = first.windward_beam().plus(second.windward_beam())
  second_is_windward_by = to_windward.dot(first.position.to(second.position))
  if second_is_windward_by == 0 { none } else { decide(:windward_boat, second_is_windward_by > 0) }
}

fn decide(rule: Rule, favors_first: Bool) -> Ruling {
  Ruling { rule, priority: if favors_first { :first } else { :second } }
}

fn Situation.is_clear_astern_of(self, other: Situation) -> Bool {
  direction(other.heading).dot(@position.to(other.position)) > boat_length * unit
}

fn Situation.windward_beam(self) -> Vector {
  direction(if @tack is :starboard { @heading +% quarter_turn } else { @heading -% quarter_turn })
}

// It makes no difference which boat is named first, so two boats never both have priority.
pub proof fn the_rules_have_no_favorite(a: Situation, b: Situation) {
  claim match right_of_way(a, b) {
    some(ruling) => right_of_way(b, a) is some(swapped)
      and swapped.rule == ruling.rule
      and swapped.priority != ruling.priority
    none => right_of_way(b, a) is none
  }
}
