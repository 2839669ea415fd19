// What the judges' packed numbers stand for.

part of judges

spec fn Situations.view(self, number: Int) -> View {
  lane = number.clamp(0, n - 1)
  View {
    bow: (x_of(@bow[lane]), y_of(@bow[lane])),
    windward_beam: (x_of(@windward_beam[lane]), y_of(@windward_beam[lane])),
    is_on_port: @tack[lane] != port_tack,
    unsettled_ticks: @unsettled_ticks[lane],
    stays: [
      Stay { zone: @newer.number[lane], entered: @newer.entered[lane] },
      Stay { zone: @older.number[lane], entered: @older.entered[lane] },
    ],
  }
}

spec fn is_ruling(code: i32) -> Bool { code == 0 or (0 < code < 16 and 1 <= code & rule_bits <= 5) }

pub spec fn ruling_in(code: i32) -> Ruling? {
  rule: Rule = match code & rule_bits {
    1 => :tacking
    2 => :buoy_room
    3 => :port_tack
    4 => :overtaking
    5 => :windward_boat
    else => return none
  }

  Ruling { rule, priority: if code & yields != 0 { :second } else { :first } }
}

// A lane's ruling, after the last three rules and then after the one before them.
spec fn code_in_open_water(own: View, other: View, x: Int, y: Int) -> i32 {
  to_windward = along(own.windward_beam, x, y) + along(other.windward_beam, x, y)
  is_astern = along(other.bow, x, y) > boat_length * unit
  is_ahead = along(own.bow, x, y) < -boat_length * unit
  if own.is_on_port != other.is_on_port { return code_of(port_tack, own.is_on_port) }
  if is_astern != is_ahead { return code_of(overtaking, is_astern) }
  if to_windward == 0 { 0 } else { code_of(windward_boat, to_windward < 0) }
}

spec fn code_at_buoy(own: View, other: View, otherwise: i32) -> i32 {
  if last_entry(own, other) == last_entry(other, own) { return otherwise }
  code_of(buoy_room, last_entry(own, other) > last_entry(other, own))
}

spec fn code_of(rule: i32, must_yield: Bool) -> i32 {
  if must_yield { rule | yields } else { rule }
}

proof fn the_code_is_the_ruling(own: View, other: View, x: Int, y: Int, code: i32) {
  require code
    == if own.unsettled_ticks == other.unsettled_ticks {
      code_at_buoy(own, other, code_in_open_water(own, other, x, y))
    } else {
      code_of(tacking, own.unsettled_ticks > other.unsettled_ticks)
    }

  claim is_ruling(code) and ruling_in(code) == club_ruling(own, other, x, y)

  the_last_entry_keeps_clear(own, other)
}

// One with no ruling has nothing else either.
spec fn is_encounter(code: i32) -> Bool {
  code == 0 or (0 < code < (response_ticks + 1) * contested_tick and 1 <= code & rule_bits <= 5)
}

pub spec fn are_encounters<n>(codes: Encounters<n>) -> Bool {
  every code in codes { is_encounter(code) }
}

spec fn encounter_in(code: i32) -> Encounter {
  Encounter {
    standing: ruling_in(code),
    contested_ticks: code / contested_tick,
    is_penalized: code & is_penalized != 0,
  }
}

// A boat that has only just changed tack has all of its 2 s left.
spec fn tacks_of(own: View, other: View) -> Tacks {
  Tacks { first: own.unsettled_ticks == 20, second: other.unsettled_ticks == 20 }
}

// The plain umpire makes the same of the encounter, once any new contact has been marked.
spec fn is_review(code: i32, was: i32, latest: i32, tacks: Tacks, distance_squared: i32) -> Bool {
  opaque

  (plain, broken) = encounter_in(was).judged(ruling_in(latest), tacks, distance_squared)
  is_encounter(code)
    and if distance_squared <= contact_distance * contact_distance and is_unpenalized(code) {
      plain == encounter_in(code | is_penalized)
        and broken == ruling_in(code | is_penalized)
        and broken is not none
        and is_encounter(code | is_penalized)
    } else {
      plain == encounter_in(code) and broken is none
    }
}

// The boats are touching, and the pair has a ruling to be judged by.
pub spec fn is_foul(code: i32, offset: Pair) -> Bool {
  ruling_in(code) is not none and is_contact(x_of(offset), y_of(offset))
}

pub spec fn is_contact(x: Int, y: Int) -> Bool {
  opaque

  claim if result { x.abs() <= 700 and y.abs() <= 700 }

  x * x + y * y <= 700 * 700
}
