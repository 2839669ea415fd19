// The umpire's work for a row of pairs of boats at once. Each pair is judged from one boat's side,
// which is called its own, and gets exactly the rulings that an Umpire would give.

part proofs/judges

import cpu/simd512
import ./geometry { unit }
import ./hulls { Hulls }
import ./marks { Targets }
import ./rows {
  Lane, Lanes, Millimeters, Pair, choose, dot, for_each_lane, is_among, lanes_where, nearby, pair,
  x_of, y_of,
}
import ./rules { Rule, Ruling, View, along, boat_length, club_ruling, tacking_ticks }
import ./umpire {
  Encounter, Tacks, clear_distance, contact_distance, hailing_distance, response_ticks, zone_radius,
}

// A ruling is its rule's number, with `yields` if the pair's own boat has to keep clear. A dead
// heat is 0.
const tacking = i32(Int(Rule.tacking) + 1)
const buoy_room = i32(Int(Rule.buoy_room) + 1)
const port_tack = i32(Int(Rule.port_tack) + 1)
const overtaking = i32(Int(Rule.overtaking) + 1)
const windward_boat = i32(Int(Rule.windward_boat) + 1)
const rule_bits = 7
const yields = 8

// An encounter is its standing ruling, this flag, and the ticks for which it has been contested.
const is_penalized = 16
const contested_tick = 32

pub type Encounters<n> = [i32; n]

type Unsettled = i32 where 0 <= it <= tacking_ticks

// All that the rules need to know about each boat in a row.
pub type Situations<n> {
  bow: [Pair; n] = [0; n],
  windward_beam: [Pair; n] = [0; n],
  tack: [i32; n] = [0; n],  // its ruling against a boat on the other tack, or 0 if unseen
  unsettled_ticks: [Unsettled; n] = [0; n],

  // The zone that it's in, or 0, and that buoy's position.
  in_zone: Lanes = 0,
  zone: [i32; n] = [0; n],
  buoy_x: [Millimeters; n] = [0; n],
  buoy_y: [Millimeters; n] = [0; n],
  entered: [Int; n] = [0; n],
}
  claim every k: Lane { is_among(k, @in_zone) == (k < n and @zone[k] != 0) }

pub fn Situations.new() -> Situations<n> { Situations<n> {} }

pub simd fn Situations.sight(
  edit self,
  hulls: Hulls<n>,
  targets: Targets<n>,
  racing: Lanes,
  tick: Int,
) {
  claim @has_sighted()

  simd512.enable()
  for k in 0..n {
    (x, y, is_on_port) = (hulls.bow_x[k], hulls.bow_y[k], hulls.vane[k] < 0)
    tack = choose(is_on_port, port_tack | yields, port_tack)
    has_tacked = tack ^ @tack[k] == yields
    @unsettled_ticks[k] = choose(has_tacked, tacking_ticks, max(@unsettled_ticks[k] - 1, 0))
    @tack[k] = tack
    @bow[k] = pair(x, y)
    @windward_beam[k] = choose(is_on_port, pair(-y, x), pair(y, -x))
  }

  // A boat keeps its room until it leaves the zone, even once it has rounded the buoy.
  left = @in_zone & ~within_zone(hulls, @buoy_x, @buoy_y)
  spec zones = @zone
  for_each_lane(left, lane => {
    invariant every k in 0..n {
      @zone[k] == if is_among(k, left) and k < lane { 0 } else { zones[k] }
    }

    @zone[lane] = 0
  })

  @in_zone &= ~left

  has_buoy = lanes_where<n>(k => targets.zone[k] != 0)
  arrived = within_zone(hulls, targets.x, targets.y) & has_buoy & racing & ~@in_zone
  prove every k: Lane {
    if is_among(k, arrived) { k < n and targets.zone[k] != 0 }
  }

  for_each_lane(arrived, lane => {
    invariant every k in 0..n {
      (@zone[k] != 0) == (is_among(k, @in_zone) or (is_among(k, arrived) and k < lane))
    }

    (@buoy_x[lane], @buoy_y[lane]) = (targets.x[lane], targets.y[lane])
    (@zone[lane], @entered[lane]) = (targets.zone[lane], tick)
  })

  @in_zone |= arrived
}

inline fn within_zone<n>(hulls: Hulls<n>, x: [Millimeters; n], y: [Millimeters; n]) -> Lanes {
  lanes_where<n>(k => {
    offset = pair(nearby(x[k] - hulls.x[k]), nearby(y[k] - hulls.y[k]))
    dot(offset, offset) <= zone_radius * zone_radius
  })
}

// Returns the lanes in which the offset is within hail.
pub inline fn within_hail<n>(offsets: [Pair; n]) -> Lanes {
  lanes_where<n>(k => dot(offsets[k], offsets[k]) <= hailing_distance * hailing_distance)
}

// What the rules say now. The other boat is in the lane of `others` that `pick` gives.
inline fn Situations.rulings(
  self,
  offsets: [Pair; n],
  others: Situations<n>,
  pick: pure fn(Lane) -> Lane,
) -> [i32; n] {
  proved require @has_sighted() and others.has_sighted()
  proved require every k in 0..n { 0 <= pick(k) < n }
  claim every k in 0..n {
    is_ruling(result[k])
      and ruling_in(result[k])
        == club_ruling(@view(k), others.view(pick(k)), x_of(offsets[k]), y_of(offsets[k]))
  }

  // The rules are applied from the last to the first, so that each overrides the ones after it.
  var rulings = [i32(0); n]
  for k in 0..n {
    offset = offsets[k]
    (ours, theirs) = (dot(offset, @windward_beam[k]), dot(offset, others.windward_beam[pick(k)]))
    by_side =
      choose(ours == -theirs, 0, choose(ours > -theirs, windward_boat, windward_boat | yields))

    is_astern = dot(offset, others.bow[pick(k)]) > boat_length * unit
    is_ahead = dot(offset, @bow[k]) < -boat_length * unit
    on_one_tack =
      choose(is_astern != is_ahead, choose(is_ahead, overtaking, overtaking | yields), by_side)
    rulings[k] = choose(@tack[k] != others.tack[pick(k)], @tack[k], on_one_tack)
  }

  spec open_water = rulings
  prove every k in 0..n {
    open_water[k]
      == code_in_open_water(@view(k), others.view(pick(k)), x_of(offsets[k]), y_of(offsets[k]))
  }

  at_one_buoy = @in_zone & lanes_where<n>(k => @zone[k] == others.zone[pick(k)])

  if at_one_buoy != 0 {
    earlier = at_one_buoy & lanes_where<n>(k => @entered[k] < others.entered[pick(k)])
    later = at_one_buoy & lanes_where<n>(k => @entered[k] > others.entered[pick(k)])
    prove every k in 0..n {
      is_among(k, earlier) == (is_among(k, at_one_buoy) and @entered[k] < others.entered[pick(k)])
    }

    prove every k in 0..n {
      is_among(k, later) == (is_among(k, at_one_buoy) and @entered[k] > others.entered[pick(k)])
    }

    for k in 0..n {
      rulings[k] = choose(
        is_among(k, earlier),
        buoy_room,
        choose(is_among(k, later), buoy_room | yields, rulings[k]),
      )
    }
  }

  prove every k in 0..n {
    rulings[k] == code_at_buoy(@view(k), others.view(pick(k)), open_water[k])
  } by {
    prove is_among(k, at_one_buoy) == (@zone[k] != 0 and @zone[k] == others.zone[pick(k)])
    prove @view(k).zone == @zone[k] and others.view(pick(k)).zone == others.zone[pick(k)]
    prove @view(k).entered == @entered[k]
      and others.view(pick(k)).entered == others.entered[pick(k)]
    prove is_among(k, at_one_buoy) or rulings[k] == open_water[k]
  }

  for k in 0..n {
    (ours, theirs) = (@unsettled_ticks[k], others.unsettled_ticks[pick(k)])
    rulings[k] = choose(ours < theirs, tacking, choose(ours > theirs, tacking | yields, rulings[k]))
  }

  prove every k in 0..n {
    is_ruling(rulings[k])
      and ruling_in(rulings[k])
        == club_ruling(@view(k), others.view(pick(k)), x_of(offsets[k]), y_of(offsets[k]))
  } by {
    the_code_is_the_ruling(
      @view(k),
      others.view(pick(k)),
      x_of(offsets[k]),
      y_of(offsets[k]),
      rulings[k],
    )
  }

  rulings
}

// Takes in what the rules say now, and returns the encounter.
inline fn reviewed(encounter: i32, latest: i32, tacks: Tacks, distance_squared: i32) -> i32 {
  proved require is_encounter(encounter) and is_ruling(latest)
  claim is_review(result, encounter, latest, tacks, distance_squared)

  is_clear = distance_squared > clear_distance * clear_distance
  held = choose(is_clear, encounter & ~is_penalized, encounter)
  holder_has_tacked = if encounter & yields != 0 { tacks.second } else { tacks.first }
  is_contested = (encounter != 0)
    & ((encounter ^ latest) & yields != 0)
    & (latest != 0)
    & (not holder_has_tacked)
    & (encounter < response_ticks * contested_tick)

  settled = choose(latest == 0, held & (contested_tick - 1), latest | (held & is_penalized))
  if is_contested { held + contested_tick } else { settled }
}

// Judges the pairs that are within hail, and forgets the rest. Returns those that have a new
// contact, each of which has broken its standing ruling.
pub inline fn judge<n>(
  edit encounters: Encounters<n>,
  near: Lanes,
  offsets: [Pair; n],
  own: Situations<n>,
  others: Situations<n>,
  pick: pure fn(Lane) -> Lane,
) -> Lanes {
  proved require own.has_sighted() and others.has_sighted()
  proved require every k in 0..n { 0 <= pick(k) < n }
  proved require are_encounters<n>(encounters)
  claim are_encounters<n>(encounters)
  claim every k: Lane {
    if is_among(k, result) {
      k < n and is_among(k, near) and is_foul(encounters[k], offsets[k])
    }
  }

  // Each pair is treated exactly as the plain umpire would treat it.
  claim every k in 0..n {
    (x, y) = (x_of(offsets[k]), y_of(offsets[k]))
    latest = club_ruling(own.view(k), others.view(pick(k)), x, y)
    tacks = tacks_of(own.view(k), others.view(pick(k)))
    broken = if is_among(k, result) { ruling_in(encounters[k]) } else { none }
    if is_among(k, near) {
      (encounter_in(encounters[k]), broken)
        == encounter_in((old encounters)[k]).judged(latest, tacks, dot(offsets[k], offsets[k]))
    } else {
      encounter_in(encounters[k]) == Encounter {}
    }
  }

  latest = own.rulings(offsets, others, pick)
  for k in 0..n {
    invariant every lane in 0..n {
      was = (old encounters)[lane]
      if lane >= k {
        encounters[lane] == was
      } else if is_among(lane, near) {
        tacks = tacks_of(own.view(lane), others.view(pick(lane)))
        is_review(encounters[lane], was, latest[lane], tacks, dot(offsets[lane], offsets[lane]))
      } else {
        encounters[lane] == 0
      }
    }

    tacks = Tacks {
      first: own.unsettled_ticks[k] == tacking_ticks,
      second: others.unsettled_ticks[pick(k)] == tacking_ticks,
    }

    encounter = reviewed(encounters[k], latest[k], tacks, dot(offsets[k], offsets[k]))
    encounters[k] = choose(is_among(k, near), encounter, 0)
  }

  touching =
    near & lanes_where<n>(k => dot(offsets[k], offsets[k]) <= contact_distance * contact_distance)
  if touching == 0 { return 0 }

  fouls = touching & lanes_where<n>(k => is_unpenalized(encounters[k]))
  for k in 0..n { encounters[k] |= choose(is_among(k, fouls), is_penalized, 0) }
  fouls
}

inline fn is_unpenalized(encounter: i32) -> Bool {
  (encounter != 0) & (encounter & is_penalized == 0)
}

// The pair's own boat is the first.
pub inline fn standing_ruling(encounter: i32) -> Ruling {
  claim if ruling_in(encounter) is some(ruling) { result == ruling }

  Ruling {
    rule: Rule.all[(encounter & rule_bits) - 1],
    priority: if encounter & yields != 0 { :second } else { :first },
  }
}

// For each boat, the nearest one that it has to keep clear of.
pub type Hails<n> {
  distance_squared: [i32; n] = [i32.max_value(); n],

  // Its offset, with y's sign bit flipped, so that these are in order of x and then of y.
  key: [i32; n] = [y_sign; n],
}

const y_sign = 0x8000

pub fn Hails.new() -> Hails<n> { Hails<n> {} }

pub inline fn Hails.is_hailed(self, lane: Lane) -> Bool {
  @distance_squared[lane] != i32.max_value()
}

pub inline fn Hails.offset(self, lane: Lane) -> (i32, i32) {
  (@key[lane] >> 16, (@key[lane] & 0xffff) - y_sign)
}

// Hails each pair's own boat, if it has to keep clear.
pub inline fn Hails.hail_own(edit self, encounters: Encounters<n>, offsets: [Pair; n]) {
  for k in 0..n {
    @keep_nearest(k, encounters[k] & yields != 0, dot(offsets[k], offsets[k]), offsets[k] ^ y_sign)
  }
}

// Hails each pair's other boat, which has to be in the same lane, if it has to keep clear.
pub inline fn Hails.hail_other(edit self, encounters: Encounters<n>, offsets: [Pair; n]) {
  for k in 0..n {
    // Negating a key negates both of its halves, and moves the result by a constant.
    key = 0x1_0000 - (offsets[k] ^ y_sign)
    must_yield = (encounters[k] != 0) & (encounters[k] & yields == 0)
    @keep_nearest(k, must_yield, dot(offsets[k], offsets[k]), key)
  }
}

inline fn Hails.keep_nearest(edit self, lane: Lane, must_yield: Bool, squared: i32, key: i32) {
  known = @distance_squared[lane]
  is_nearer = must_yield & ((squared < known) | ((squared == known) & (key < @key[lane])))
  @distance_squared[lane] = choose(is_nearer, squared, known)
  @key[lane] = choose(is_nearer, key, @key[lane])
}
