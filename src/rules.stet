// The club's rules on which of two boats has right of way.

import ./boat { Side }
import ./geometry { Angle, Point, Vector, direction, quarter_turn, unit }
import ./wind { ticks_per_second }

// The first rule that tells two boats apart is the one that applies.
pub table Rule  | wording: Str {
  tacking       | "a boat that has just changed tack keeps clear"
  buoy_room     | "the second boat into a buoy's zone keeps clear"
  port_tack     | "a boat on port tack keeps clear of one on starboard"
  overtaking    | "a boat that's clear astern keeps clear"
  windward_boat | "a windward boat keeps clear of a leeward one"
}

pub const boat_length = 1000

// A tack or a gybe counts as just made for this long.
pub const tacking_ticks = 2 * ticks_per_second

pub data Zone { buoy: Point, entered: Int }

// All that the rules need to know about a boat.
pub data Situation {
  position: Point,
  heading: Angle,
  tack: Side,
  unsettled_ticks: Int = 0,  // how much longer its last tack counts against it
  zone: Zone? = none,
}

// The tick in which it entered a buoy's zone, if it holds that zone.
pub spec fn Situation.entered(self, buoy: Point) -> Int? {
  if @zone is some(zone) and zone.buoy == buoy { zone.entered } else { none }
}

pub type Party = first | second

pub data Ruling { rule: Rule, priority: Party }

// A boat as the rules see it, however the code keeps it. Directions have the length `unit`.
pub spec data View {
  bow: (Int, Int),
  windward_beam: (Int, Int),
  is_on_port: Bool,
  unsettled_ticks: Int,
  zone: Int,  // a number for the buoy whose zone it's in, or 0
  entered: Int,
}

pub spec fn along(direction: (Int, Int), x: Int, y: Int) -> Int {
  direction.0 * x + direction.1 * y
}

// Whether a rule tells a boat to keep clear of another, which is at this offset from it.
spec fn keeps_clear(rule: Rule, own: View, other: View, x: Int, y: Int) -> Bool {
  match rule {
    :tacking => own.unsettled_ticks > other.unsettled_ticks
    :buoy_room => own.zone != 0 and own.zone == other.zone and own.entered > other.entered
    :port_tack => own.is_on_port and not other.is_on_port
    :overtaking => along(other.bow, x, y) > 1000 * unit
    :windward_boat => along(own.windward_beam, x, y) + along(other.windward_beam, x, y) < 0
  }
}

// A rule decides if it tells just one of the boats to keep clear.
spec fn ruling_by(rule: Rule, first: View, second: View, x: Int, y: Int) -> Ruling? {
  first_yields = keeps_clear(rule, first, second, x, y)
  if first_yields == keeps_clear(rule, second, first, -x, -y) { return none }
  Ruling { rule, priority: if first_yields { :second } else { :first } }
}

// The rules as README.md has them. The second boat is at this offset from the first.
pub spec fn club_ruling(first: View, second: View, x: Int, y: Int) -> Ruling? {
  opaque

  ruling_by(:tacking, first, second, x, y)
    else ruling_by(:buoy_room, first, second, x, y)
    else ruling_by(:port_tack, first, second, x, y)
    else ruling_by(:overtaking, first, second, x, y)
    else ruling_by(:windward_boat, first, second, x, y)
}

spec fn Situation.view(self) -> View {
  (bow, beam) = (direction(@heading), @windward_beam())
  View {
    bow: (bow.x, bow.y),
    windward_beam: (beam.x, beam.y),
    is_on_port: @tack is :port,
    unsettled_ticks: @unsettled_ticks,
    zone: if @zone is some(zone) { 1 + (zone.buoy.x << 24) + zone.buoy.y } else { 0 },
    entered: @zone?.entered else 0,
  }
}

// Returns none only in a dead heat, where no rule can tell the boats apart.
pub fn right_of_way(first: Situation, second: Situation) -> Ruling? {
  spec offset = first.position.to(second.position)
  claim result == club_ruling(first.view(), second.view(), offset.x, offset.y)

  // Away from tacks and buoys, starboard tack always has priority over port.
  claim if first.tack != second.tack
      and first.unsettled_ticks == second.unsettled_ticks
      and first.zone is none {
    result is some(ruling)
      and ruling.rule is :port_tack
      and (ruling.priority is :first) == (first.tack is :starboard)
  }

  if first.unsettled_ticks != second.unsettled_ticks {
    return decide(:tacking, first.unsettled_ticks < second.unsettled_ticks)
  }

  if first.zone is some(a)
      and second.zone is some(b)
      and a.buoy == b.buoy
      and a.entered != b.entered {
    return decide(:buoy_room, a.entered < b.entered)
  }

  if first.tack != second.tack { return decide(:port_tack, first.tack is :starboard) }

  is_first_ahead = second.is_clear_astern_of(first)
  if is_first_ahead != first.is_clear_astern_of(second) {
    return decide(:overtaking, is_first_ahead)
  }

  // Both boats' beams are used, so that neither one's heading matters more than the other's.
  to_windward = first.windward_beam().plus(second.windward_beam())
  second_is_windward_by = to_windward.dot(first.position.to(second.position))
  if second_is_windward_by == 0 { none } else { decide(:windward_boat, second_is_windward_by > 0) }
}

fn decide(rule: Rule, favors_first: Bool) -> Ruling {
  Ruling { rule, priority: if favors_first { :first } else { :second } }
}

fn Situation.is_clear_astern_of(self, other: Situation) -> Bool {
  direction(other.heading).dot(@position.to(other.position)) > boat_length * unit
}

fn Situation.windward_beam(self) -> Vector {
  direction(if @tack is :starboard { @heading +% quarter_turn } else { @heading -% quarter_turn })
}

// It makes no difference which boat is named first, so two boats never both have priority.
pub proof fn the_rules_have_no_favorite(a: Situation, b: Situation) {
  claim match right_of_way(a, b) {
    some(ruling) => right_of_way(b, a) is some(swapped)
      and swapped.rule == ruling.rule
      and swapped.priority != ruling.priority
    none => right_of_way(b, a) is none
  }
}

// The same is true wherever the rules are applied, which includes the rows of judges.
pub proof fn no_view_has_a_favorite(a: View, b: View, x: Int, y: Int) {
  claim match club_ruling(a, b, x, y) {
    some(ruling) => club_ruling(b, a, -x, -y) is some(swapped)
      and swapped.rule == ruling.rule
      and swapped.priority != ruling.priority
    none => club_ruling(b, a, -x, -y) is none
  }
}
