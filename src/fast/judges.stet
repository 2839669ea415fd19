// The fast twin of plain/umpire.stet, plain/rules.stet and plain/tack.stet, for a row of pairs of
// boats at once. Each pair is judged from one boat's side, which is called its own, and gets
// exactly the rulings that an Umpire would give.

part proofs/judges

import cpu/simd512
import ../geometry { half_turn, quarter_turn, unit }
import ../plain/rules {
  Rule, Ruling, Stay, View, along, boat_length, club_ruling, last_entry, no_entry, tacking_ticks,
  the_last_entry_keeps_clear,
}
import ../plain/tack { tack_margin }
import ../plain/umpire {
  Encounter, Tacks, clear_distance, contact_distance, hailing_distance, response_ticks, zone_radius,
}
import ./hulls { Airs, Hulls }
import ./marks { Targets }
import ./rows {
  Lane, Lanes, Millimeters, Pair, choose, dot, for_each_lane, is_among, lanes_where, magnitude,
  nearby, only, pair, survey_near, x_of, y_of,
}

// A ruling is its rule's number, with `yields` if the pair's own boat has to keep clear. A dead
// heat is 0.
const tacking = i32(Int(Rule.tacking) + 1)
const buoy_room = i32(Int(Rule.buoy_room) + 1)
const port_tack = i32(Int(Rule.port_tack) + 1)
const overtaking = i32(Int(Rule.overtaking) + 1)
const windward_boat = i32(Int(Rule.windward_boat) + 1)
const rule_bits = 7
const yields = 8

// An encounter is its standing ruling, this flag, and the ticks for which it has been contested.
const is_penalized = 16
const contested_tick = 32

pub type Encounters<n> = [i32; n]

// A boat's tack is kept as its ruling against a boat on the other one.
type TackRuling = i32 where it == port_tack or it == port_tack | yields

inline fn tack_ruling(is_on_port: Bool) -> TackRuling {
  choose(is_on_port, port_tack | yields, port_tack)
}

// The angle between a wind and a boat's centerline, as in plain/tack.stet.
type Lean = i32 where -i32(quarter_turn) <= it <= quarter_turn

inline fn lean_of(from_bow: i32) -> Lean {
  angle = i32(i16.wrap(from_bow))
  lean = min(magnitude(angle), half_turn - magnitude(angle))
  choose(angle < 0, -lean, lean)
}

// This mirrors `Tack.after` in plain/tack.stet, without its branches, so change the two together.
inline fn tack_after(before: TackRuling, last_lean: Lean, lean: Lean, vane: i32) -> TackRuling {
  // Within the margin, a boat takes the side that its vane shows, if the open wind bears that out.
  // It has to be swinging that way, and be across by the next tick at this rate. A lean is positive
  // to starboard, so for port both tests have their signs flipped.
  (swing, shows_port) = (lean - last_lean, vane < 0)
  is_swinging_there = choose(shows_port, -swing, swing) > 0
  will_be_across = choose(shows_port, -lean - swing, lean + swing) >= 0
  in_margin = choose(is_swinging_there & will_be_across, tack_ruling(shows_port), before)

  // Past the margin, the open wind decides alone.
  choose(magnitude(lean) > tack_margin, tack_ruling(lean < 0), in_margin)
}

type Unsettled = i32 where 0 <= it <= tacking_ticks

// A zone for each boat in a row that holds one: its number or else 0, and that buoy's position.
type Zones<n> {
  held: Lanes = 0,
  number: [i32; n] = [0; n],
  buoy_x: [Millimeters; n] = [0; n],
  buoy_y: [Millimeters; n] = [0; n],
  entered: [Int; n] = [0; n],
}
  claim every k: Lane { is_among(k, @held) == (k < n and @number[k] != 0) }

// All that the rules need to know about each boat in a row.
pub type Situations<n> {
  bow: [Pair; n] = [0; n],
  windward_beam: [Pair; n] = [0; n],
  tack: [TackRuling; n],
  lean: [Lean; n],  // as a Tack has it
  unsettled_ticks: [Unsettled; n] = [0; n],

  // A boat holds two zones at most. It may have left either one, and still hold the other.
  newer: Zones<n> = Zones<n> {},
  older: Zones<n> = Zones<n> {},
}
  claim every k, lean in @lean {
    lean.abs() <= tack_margin or @tack[k] == tack_ruling(lean < 0)
  }

// Each boat starts on the tack that its vane shows.
pub fn Situations.new(hulls: Hulls<n>) -> Situations<n> {
  var tack: [TackRuling; n] = [port_tack; n], lean: [Lean; n] = [0; n]
  for k, vane in hulls.vane { (tack[k], lean[k]) = (tack_ruling(vane < 0), lean_of(vane)) }
  Situations<n> { tack, lean }
}

// Takes in the end of a tick, once the boats have felt the wind. It mirrors `Umpire.sight`.
pub simd fn Situations.sight(
  edit self,
  hulls: Hulls<n>,
  open_winds: Airs<n>,
  targets: Targets<n>,
  racing: Lanes,
  tick: Int,
) {
  // A boat only changes tack as the open wind moves to its new side, and only that unsettles it.
  claim every k in 0..n {
    has_tacked = @tack[k] != (old @tack)[k]
    swing = @lean[k] - (old @lean)[k]
    has_tacked == (@unsettled_ticks[k] == tacking_ticks)
      and if has_tacked { swing != 0 and @tack[k] == tack_ruling(swing < 0) }
  }

  // A boat that's within 4 m of its next buoy is in that zone, whatever other zone it's in.
  spec close = within_zone(hulls, targets.x, targets.y) & racing
  claim every k in 0..n {
    if is_among(k, close) and targets.zone[k] != 0 { @holds(k, targets.zone[k]) }
  }

  simd512.enable()
  @settle_tacks(hulls, open_winds)
  @note_bows(hulls)
  @note_zones(hulls, targets, racing, tick)
}

// Gives each boat its tack, and starts or counts down the time for which a change is against it.
inline fn Situations.settle_tacks(edit self, hulls: Hulls<n>, open_winds: Airs<n>) {
  for k in 0..n {
    lean = lean_of(survey_near(-open_winds.x[k], -open_winds.y[k]).bearing - hulls.heading[k])
    tack = tack_after(@tack[k], @lean[k], lean, hulls.vane[k])
    has_tacked = tack != @tack[k]
    @unsettled_ticks[k] = choose(has_tacked, tacking_ticks, max(@unsettled_ticks[k] - 1, 0))
    (@tack[k], @lean[k]) = (tack, lean)
  }
}

// The windward beam goes by the tack, so that has to be settled first.
inline fn Situations.note_bows(edit self, hulls: Hulls<n>) {
  for k in 0..n {
    (x, y, is_on_port) = (hulls.bow_x[k], hulls.bow_y[k], @tack[k] != port_tack)
    @bow[k] = pair(x, y)
    @windward_beam[k] = choose(is_on_port, pair(-y, x), pair(y, -x))
  }
}

inline fn Situations.note_zones(
  edit self,
  hulls: Hulls<n>,
  targets: Targets<n>,
  racing: Lanes,
  tick: Int,
) {
  spec close = within_zone(hulls, targets.x, targets.y) & racing
  claim every k in 0..n {
    if is_among(k, close) and targets.zone[k] != 0 { @holds(k, targets.zone[k]) }
  }

  // A boat keeps its room until it leaves the zone, even once it has rounded the buoy.
  @newer.leave(hulls)
  @older.leave(hulls)

  is_new = lanes_where<n>(k => (targets.zone[k] != 0) & (not @holds(k, targets.zone[k])))
  arrived = within_zone(hulls, targets.x, targets.y) & is_new & racing
  prove every k: Lane {
    if is_among(k, arrived) { k < n and targets.zone[k] != 0 }
  }

  for_each_lane(arrived, lane => {
    invariant every k in 0..n {
      if targets.zone[k] != 0 and (not is_among(k, is_new) or (is_among(k, arrived) and k < lane)) {
        @holds(k, targets.zone[k])
      }
    }

    @enter(lane, targets, tick)
  })
}

inline fn Situations.holds(self, lane: Lane, zone: i32) -> Bool {
  (@newer.number[lane] == zone) | (@older.number[lane] == zone)
}

// Puts a boat in its next buoy's zone. If it already holds two, it gives up the older.
fn Situations.enter(edit self, lane: Lane, targets: Targets<n>, tick: Int) {
  require lane < n and targets.zone[lane] != 0

  if @newer.number[lane] != 0 {
    (x, y) = (@newer.buoy_x[lane], @newer.buoy_y[lane])
    @older.put(lane, @newer.number[lane], x, y, @newer.entered[lane])
  }

  @newer.put(lane, targets.zone[lane], targets.x[lane], targets.y[lane], tick)
}

fn Zones.put(edit self, lane: Lane, number: i32, x: Millimeters, y: Millimeters, entered: Int) {
  proved require lane < n and number != 0

  (@buoy_x[lane], @buoy_y[lane]) = (x, y)
  (@number[lane], @entered[lane]) = (number, entered)
  @held |= only(lane)
}

inline fn Zones.leave(edit self, hulls: Hulls<n>) {
  if @held == 0 { return }

  @held &= within_zone(hulls, @buoy_x, @buoy_y)
  for k in 0..n { @number[k] = choose(is_among(k, @held), @number[k], 0) }
}

inline fn within_zone<n>(hulls: Hulls<n>, x: [Millimeters; n], y: [Millimeters; n]) -> Lanes {
  lanes_where<n>(k => {
    offset = pair(nearby(x[k] - hulls.x[k]), nearby(y[k] - hulls.y[k]))
    dot(offset, offset) <= zone_radius * zone_radius
  })
}

// Returns the lanes in which the offset is within hail.
pub inline fn within_hail<n>(offsets: [Pair; n]) -> Lanes {
  lanes_where<n>(k => dot(offsets[k], offsets[k]) <= hailing_distance * hailing_distance)
}

// Returns the lanes whose zone the other boat holds too.
inline fn Zones.shared_with(self, others: Situations<n>, pick: pure fn(Lane) -> Lane) -> Lanes {
  claim every k in 0..n {
    is_among(k, result) == (@number[k] != 0 and others.holds(pick(k), @number[k]))
  }

  if @held == 0 { return 0 }
  @held & lanes_where<n>(k => others.holds(pick(k), @number[k]))
}

// When a boat last entered a zone that another one holds too.
inline fn Situations.last_entry_shared_with(
  self,
  lane: Lane,
  others: Situations<n>,
  other: Lane,
) -> Int {
  claim result == last_entry(@view(lane), others.view(other))

  max(@newer.entry_if_shared(lane, others, other), @older.entry_if_shared(lane, others, other))
}

inline fn Zones.entry_if_shared(self, lane: Lane, others: Situations<n>, other: Lane) -> Int {
  (number, entered) = (@number[lane], @entered[lane])
  if (number != 0) & others.holds(other, number) { entered } else { no_entry }
}

// What the rules say now. The other boat is in the lane of `others` that `pick` gives.
inline fn Situations.rulings(
  self,
  offsets: [Pair; n],
  others: Situations<n>,
  pick: pure fn(Lane) -> Lane,
) -> [i32; n] {
  proved require every k in 0..n { 0 <= pick(k) < n }
  claim every k in 0..n {
    is_ruling(result[k])
      and ruling_in(result[k])
        == club_ruling(@view(k), others.view(pick(k)), x_of(offsets[k]), y_of(offsets[k]))
  }

  // The rules are applied from the last to the first, so that each overrides the ones after it.
  var rulings = [i32(0); n]
  for k in 0..n {
    offset = offsets[k]
    (ours, theirs) = (dot(offset, @windward_beam[k]), dot(offset, others.windward_beam[pick(k)]))
    by_side =
      choose(ours == -theirs, 0, choose(ours > -theirs, windward_boat, windward_boat | yields))

    is_astern = dot(offset, others.bow[pick(k)]) > boat_length * unit
    is_ahead = dot(offset, @bow[k]) < -boat_length * unit
    on_one_tack =
      choose(is_astern != is_ahead, choose(is_ahead, overtaking, overtaking | yields), by_side)
    rulings[k] = choose(@tack[k] != others.tack[pick(k)], @tack[k], on_one_tack)
  }

  spec open_water = rulings
  prove every k in 0..n {
    open_water[k]
      == code_in_open_water(@view(k), others.view(pick(k)), x_of(offsets[k]), y_of(offsets[k]))
  }

  // As in `right_of_way`, the boat that last entered a zone which both hold has to keep clear.
  at_one_buoy = @newer.shared_with(others, pick) | @older.shared_with(others, pick)
  if at_one_buoy != 0 {
    for k in 0..n {
      invariant every lane in 0..n {
        rulings[lane]
          == if lane < k {
            code_at_buoy(@view(lane), others.view(pick(lane)), open_water[lane])
          } else {
            open_water[lane]
          }
      }

      (ours, theirs) = (
        @last_entry_shared_with(k, others, pick(k)),
        others.last_entry_shared_with(pick(k), self, k),
      )
      rulings[k] =
        choose(ours < theirs, buoy_room, choose(ours > theirs, buoy_room | yields, rulings[k]))
    }
  }

  prove every k in 0..n {
    rulings[k] == code_at_buoy(@view(k), others.view(pick(k)), open_water[k])
  }

  for k in 0..n {
    (ours, theirs) = (@unsettled_ticks[k], others.unsettled_ticks[pick(k)])
    rulings[k] = choose(ours < theirs, tacking, choose(ours > theirs, tacking | yields, rulings[k]))
  }

  prove every k in 0..n {
    is_ruling(rulings[k])
      and ruling_in(rulings[k])
        == club_ruling(@view(k), others.view(pick(k)), x_of(offsets[k]), y_of(offsets[k]))
  } by {
    the_code_is_the_ruling(
      @view(k),
      others.view(pick(k)),
      x_of(offsets[k]),
      y_of(offsets[k]),
      rulings[k],
    )
  }

  rulings
}

// Takes in what the rules say now, and returns the encounter.
inline fn reviewed(encounter: i32, latest: i32, tacks: Tacks, distance_squared: i32) -> i32 {
  proved require is_encounter(encounter) and is_ruling(latest)
  claim is_review(result, encounter, latest, tacks, distance_squared)

  is_clear = distance_squared > clear_distance * clear_distance
  held = choose(is_clear, encounter & ~is_penalized, encounter)
  holder_has_tacked = if encounter & yields != 0 { tacks.second } else { tacks.first }
  is_contested = (encounter != 0)
    & ((encounter ^ latest) & yields != 0)
    & (latest != 0)
    & (not holder_has_tacked)
    & (encounter < response_ticks * contested_tick)

  settled = choose(latest == 0, held & (contested_tick - 1), latest | (held & is_penalized))
  if is_contested { held + contested_tick } else { settled }
}

// Judges the pairs that are within hail, and forgets the rest. Returns those that have a new
// contact, each of which has broken its standing ruling.
pub inline fn judge<n>(
  edit encounters: Encounters<n>,
  near: Lanes,
  offsets: [Pair; n],
  own: Situations<n>,
  others: Situations<n>,
  pick: pure fn(Lane) -> Lane,
) -> Lanes {
  proved require every k in 0..n { 0 <= pick(k) < n }
  proved require are_encounters<n>(encounters)
  claim are_encounters<n>(encounters)
  claim every k: Lane {
    if is_among(k, result) {
      k < n and is_among(k, near) and is_foul(encounters[k], offsets[k])
    }
  }

  // Each pair is treated exactly as the plain umpire would treat it.
  claim every k in 0..n {
    (x, y) = (x_of(offsets[k]), y_of(offsets[k]))
    latest = club_ruling(own.view(k), others.view(pick(k)), x, y)
    tacks = tacks_of(own.view(k), others.view(pick(k)))
    broken = if is_among(k, result) { ruling_in(encounters[k]) } else { none }
    if is_among(k, near) {
      (encounter_in(encounters[k]), broken)
        == encounter_in((old encounters)[k]).judged(latest, tacks, dot(offsets[k], offsets[k]))
    } else {
      encounter_in(encounters[k]) == Encounter {}
    }
  }

  latest = own.rulings(offsets, others, pick)
  for k in 0..n {
    invariant every lane in 0..n {
      was = (old encounters)[lane]
      if lane >= k {
        encounters[lane] == was
      } else if is_among(lane, near) {
        tacks = tacks_of(own.view(lane), others.view(pick(lane)))
        is_review(encounters[lane], was, latest[lane], tacks, dot(offsets[lane], offsets[lane]))
      } else {
        encounters[lane] == 0
      }
    }

    tacks = Tacks {
      first: own.unsettled_ticks[k] == tacking_ticks,
      second: others.unsettled_ticks[pick(k)] == tacking_ticks,
    }

    encounter = reviewed(encounters[k], latest[k], tacks, dot(offsets[k], offsets[k]))
    encounters[k] = choose(is_among(k, near), encounter, 0)
  }

  touching =
    near & lanes_where<n>(k => dot(offsets[k], offsets[k]) <= contact_distance * contact_distance)
  if touching == 0 { return 0 }

  fouls = touching & lanes_where<n>(k => is_unpenalized(encounters[k]))
  for k in 0..n { encounters[k] |= choose(is_among(k, fouls), is_penalized, 0) }
  fouls
}

inline fn is_unpenalized(encounter: i32) -> Bool {
  (encounter != 0) & (encounter & is_penalized == 0)
}

// The pair's own boat is the first.
pub inline fn standing_ruling(encounter: i32) -> Ruling {
  claim if ruling_in(encounter) is some(ruling) { result == ruling }

  Ruling {
    rule: Rule.all[(encounter & rule_bits) - 1],
    priority: if encounter & yields != 0 { :second } else { :first },
  }
}

// Whether a pair's own boat has to keep clear, and whether the other does. In a dead heat, neither
// has to.
pub inline fn own_keeps_clear(encounter: i32) -> Bool { encounter & yields != 0 }

pub inline fn other_keeps_clear(encounter: i32) -> Bool {
  (encounter != 0) & (encounter & yields == 0)
}
