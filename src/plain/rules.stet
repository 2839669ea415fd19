// The club's rules on which of two boats has right of way.

import ../geometry { Angle, Point, Vector, direction, quarter_turn, unit }
import ./boat { Side }
import ./wind { ticks_per_second }

// The first rule that tells two boats apart is the one that applies.
pub table Rule  | wording: Str {
  tacking       | "a boat that has just changed tack keeps clear"
  buoy_room     | "the second boat into a buoy's zone keeps clear"
  port_tack     | "a boat on port tack keeps clear of one on starboard"
  overtaking    | "a boat that's clear astern keeps clear"
  windward_boat | "a windward boat keeps clear of a leeward one"
}

pub const boat_length = 1000

// A tack or a gybe counts as just made for this long.
pub const tacking_ticks = 2 * ticks_per_second

pub data Zone { buoy: Point, entered: Int }

// This stands for the tick of an entry that wasn't made, and comes before every other.
pub const no_entry = Int.min_value()

// All that the rules need to know about a boat.
pub data Situation {
  position: Point,
  heading: Angle,
  tack: Side,
  unsettled_ticks: Int = 0,  // how much longer its last tack counts against it

  // It holds two zones at most. It may have left either one, and still hold the other.
  newer_zone: Zone? = none,
  older_zone: Zone? = none,
}

// The tick in which it entered a buoy's zone, if it holds that zone.
pub fn Situation.entered(self, buoy: Point) -> Int? {
  if @newer_zone is some(zone) and zone.buoy == buoy { return zone.entered }
  if @older_zone is some(zone) and zone.buoy == buoy { zone.entered } else { none }
}

pub type Party = first | second

pub data Ruling { rule: Rule, priority: Party }

// A boat as the rules see it, however the code keeps it. Directions have the length `unit`.
pub spec data View {
  bow: (Int, Int),
  windward_beam: (Int, Int),
  is_on_port: Bool,
  unsettled_ticks: Int,
  stays: [Stay; 2],
}

// A number for a buoy whose zone a boat holds, or 0, and the tick in which it entered that zone.
pub data Stay { zone: Int, entered: Int }

pub spec fn along(direction: (Int, Int), x: Int, y: Int) -> Int {
  direction.0 * x + direction.1 * y
}

spec fn is_shared(own: Stay, other: Stay) -> Bool { own.zone != 0 and own.zone == other.zone }

// Whether two boats came to share any zone after this tick.
spec fn share_after(own: View, other: View, tick: Int) -> Bool {
  any a in own.stays {
    any b in other.stays { is_shared(a, b) and max(a.entered, b.entered) > tick }
  }
}

// Whether two boats share a zone, and this one was the second into each that they came to share
// last. If they came to share two in one tick, then each boat was the first into one of them.
spec fn came_second(own: View, other: View) -> Bool {
  opaque

  share_any = any a in own.stays {
    any b in other.stays { is_shared(a, b) }
  }

  share_any and every a in own.stays {
    every b in other.stays {
      is_last = is_shared(a, b) and not share_after(own, other, max(a.entered, b.entered))
      if is_last { a.entered > b.entered }
    }
  }
}

// When a boat last entered a zone that both hold.
pub spec fn last_entry(own: View, other: View) -> Int {
  ([a, b], [c, d]) = (own.stays, other.stays)
  max(
    if is_shared(a, c) or is_shared(a, d) { a.entered } else { no_entry },
    if is_shared(b, c) or is_shared(b, d) { b.entered } else { no_entry },
  )
}

// The zone that two boats came to share later is the one that either of them entered last. So
// however many they share, the boat that made the last entry keeps clear.
pub proof fn the_last_entry_keeps_clear(own: View, other: View) {
  claim came_second(own, other) == (last_entry(own, other) > last_entry(other, own))
  claim came_second(other, own) == (last_entry(other, own) > last_entry(own, other))
}

// Whether a rule tells a boat to keep clear of another, which is at this offset from it.
spec fn keeps_clear(rule: Rule, own: View, other: View, x: Int, y: Int) -> Bool {
  match rule {
    :tacking => own.unsettled_ticks > other.unsettled_ticks
    :buoy_room => came_second(own, other)
    :port_tack => own.is_on_port and not other.is_on_port
    :overtaking => along(other.bow, x, y) > 1000 * unit
    :windward_boat => along(own.windward_beam, x, y) + along(other.windward_beam, x, y) < 0
  }
}

// A rule decides if it tells just one of the boats to keep clear.
spec fn ruling_by(rule: Rule, first: View, second: View, x: Int, y: Int) -> Ruling? {
  first_yields = keeps_clear(rule, first, second, x, y)
  if first_yields == keeps_clear(rule, second, first, -x, -y) { return none }
  Ruling { rule, priority: if first_yields { :second } else { :first } }
}

// The rules as README.md has them. The second boat is at this offset from the first.
pub spec fn club_ruling(first: View, second: View, x: Int, y: Int) -> Ruling? {
  opaque

  ruling_by(:tacking, first, second, x, y)
    else ruling_by(:buoy_room, first, second, x, y)
    else ruling_by(:port_tack, first, second, x, y)
    else ruling_by(:overtaking, first, second, x, y)
    else ruling_by(:windward_boat, first, second, x, y)
}

spec fn Situation.view(self) -> View {
  (bow, beam) = (direction(@heading), @windward_beam())
  View {
    bow: (bow.x, bow.y),
    windward_beam: (beam.x, beam.y),
    is_on_port: @tack is :port,
    unsettled_ticks: @unsettled_ticks,
    stays: [stay_in(@newer_zone), stay_in(@older_zone)],
  }
}

spec fn stay_in(held: Zone?) -> Stay {
  zone = held else return Stay { zone: 0, entered: 0 }
  Stay { zone: 1 + (zone.buoy.x << 24) + zone.buoy.y, entered: zone.entered }
}

// Returns none only in a dead heat, where no rule can tell the boats apart.
pub fn right_of_way(first: Situation, second: Situation) -> Ruling? {
  spec offset = first.position.to(second.position)
  claim result == club_ruling(first.view(), second.view(), offset.x, offset.y)

  // Away from tacks and buoys, starboard tack always has priority over port.
  claim if first.tack != second.tack
      and first.unsettled_ticks == second.unsettled_ticks
      and first.newer_zone is none
      and first.older_zone is none {
    result is some(ruling)
      and ruling.rule is :port_tack
      and (ruling.priority is :first) == (first.tack is :starboard)
  }

  if first.unsettled_ticks != second.unsettled_ticks {
    return decide(:tacking, first.unsettled_ticks < second.unsettled_ticks)
  }

  proof the_last_entry_keeps_clear(first.view(), second.view())
  (a, b) = (first.last_entry_shared_with(second), second.last_entry_shared_with(first))
  if a != b { return decide(:buoy_room, a < b) }

  if first.tack != second.tack { return decide(:port_tack, first.tack is :starboard) }

  is_first_ahead = second.is_clear_astern_of(first)
  if is_first_ahead != first.is_clear_astern_of(second) {
    return decide(:overtaking, is_first_ahead)
  }

  // Both boats' beams are used, so that neither one's heading matters more than the other's.
  to_windward = first.windward_beam().plus(second.windward_beam())
  second_is_windward_by = to_windward.dot(first.position.to(second.position))
  if second_is_windward_by == 0 { none } else { decide(:windward_boat, second_is_windward_by > 0) }
}

fn decide(rule: Rule, favors_first: Bool) -> Ruling {
  Ruling { rule, priority: if favors_first { :first } else { :second } }
}

// When it last entered a zone that both boats hold.
fn Situation.last_entry_shared_with(self, other: Situation) -> Int {
  claim result == last_entry(@view(), other.view())

  max(entry_if_shared(@newer_zone, other), entry_if_shared(@older_zone, other))
}

fn entry_if_shared(held: Zone?, other: Situation) -> Int {
  if held is some(zone) and other.entered(zone.buoy) is not none { zone.entered } else { no_entry }
}

fn Situation.is_clear_astern_of(self, other: Situation) -> Bool {
  direction(other.heading).dot(@position.to(other.position)) > boat_length * unit
}

fn Situation.windward_beam(self) -> Vector {
  direction(if @tack is :starboard { @heading +% quarter_turn } else { @heading -% quarter_turn })
}

// It makes no difference which boat is named first, so two boats never both have priority.
// It holds of `right_of_way` and the rows of judges, which are both proved to give this ruling.
pub proof fn no_view_has_a_favorite(a: View, b: View, x: Int, y: Int) {
  claim match club_ruling(a, b, x, y) {
    some(ruling) => club_ruling(b, a, -x, -y) is some(swapped)
      and swapped.rule == ruling.rule
      and swapped.priority != ruling.priority
    none => club_ruling(b, a, -x, -y) is none
  }
}
