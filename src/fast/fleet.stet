// The fast twin of the ticks in plain/race.stet for one race, with 16 of its boats in each row.

part proofs/fleet

import cpu/simd512
import ../course { Course, largest_fleet }
import ../plain/boat { Boat, Helm }
import ../plain/panel { Register, show_readings }
import ../plain/umpire { Penalty, penalty_for }
import ../plain/voyage { Voyage, a_move_extends_a_track }
import ../plain/wind { Weather }
import ../program { Program }
import ../standings { Outcome }
import ../tracks { Fix, has_earned, is_whole }
import ./boats { Boats, are_as_they_were, are_unmoved, have_felt_the_wind }
import ./crew { Crew }
import ./gusts { Sky }
import ./hails { Hails }
import ./judges {
  Encounters, are_encounters, is_contact, judge, ruling_in, standing_ruling, within_hail,
}
import ./marks { Chart }
import ./rows { Lane, for_each_lane, is_among, lanes, lanes_where, only }
import ./shadows { Shade }

pub type Fleet {
  chart: Chart,
  sky: Sky,
  rows: List<Boats<lanes>>,
  crews: List<Crew>,
  encounters: List<List<Encounters<lanes>>>,  // for each row, with each boat in the fleet
  pub penalties: List<Penalty> = [],
  pub tracks: List<List<Fix>>,
}
  claim every pairs in @encounters {
    every row in pairs { are_encounters<lanes>(row) }
  }

pub fn Fleet.new(course: Course, weather: Weather, programs: [Program]) -> Fleet {
  proved require programs.size <= largest_fleet
  claim never panics
  claim terminates
  claim result.tracks.size == programs.size
    and result.penalties.is_empty()
    and result.is_at(course, 0)
    and result.has_felt_the_wind(0)

  (chart, sky) = (Chart(course), Sky(weather, course.far_corner))
  crews = List.filled_by(programs.size.ceil_div(lanes), row => {
    Crew(programs[row * lanes..min((row + 1) * lanes, programs.size)])
  })

  berths = course.berths(programs.size)
  rows = List.filled_by(crews.size, row => {
    places = berths[row * lanes..].first_items(lanes)
    Boats<lanes>(
      course,
      chart,
      places,
      crews[row].heeds_hails,
      (hulls, racing) => sky.at(hulls, racing),
    )
  })

  prove every row, boats in rows {
    boats.is_ready(course, chart)
      and boats.marks.voyages.size == min(programs.size - row * lanes, lanes)
  }

  tracks = List.filled_by(
    programs.size,
    boat => List.filled(1, Fix.of(rows[boat / lanes].hulls.boat(boat % lanes), 0)),
  )
  encounters = List.filled(rows.size, List<Encounters<lanes>>.filled(programs.size, [0; lanes]))
  fleet = Fleet { chart, sky, rows, crews, encounters, tracks }
  prove fleet.has_every_boat()
  prove every row, boats in fleet.rows {
    every lane, voyage in boats.marks.voyages {
      start = Fix.of(boats.hulls.boat(lane), 0)
      fleet.tracks[row * lanes + lane] == [start]
        and voyage.has_followed(course, [start])
        and voyage.is_racing()
    }
  }

  fleet
}

// Tracks start with room for ten minutes, so that they're seldom moved. Unused room isn't touched.
const usual_ticks = 6000

// Sails until every boat has finished, or until the last tick.
pub simd fn Fleet.sail(edit self, course: Course, cycles: u16, last_tick: Int) {
  proved require @penalties.is_empty()
  proved require @is_at(course, 0) and @has_felt_the_wind(0) and 0 <= last_tick < 1 << 47
  claim @tracks.size == old @tracks.size and @has_sailed(course, last_tick)
  claim @names_its_own_boats()
  claim never panics
  claim terminates

  simd512.enable()
  for edit track in @tracks { track.reserve_exact(min(last_tick, usual_ticks)) }
  prove @tracks == old @tracks
  for tick in 1..last_tick + 1 {
    invariant @tracks.size == old @tracks.size
      and @names_its_own_boats()
      and @is_at(course, tick - 1)
      and @has_felt_the_wind(0)

    if @rows.sum(boats => boats.marks.racing.count_ones()) <= 1 {
      if @rows.find_where(boats => boats.marks.racing != 0) is some(row) {
        proof only_one_is_racing(@rows, row)
        @sail_last_boat(row, course, cycles, tick, last_tick)
      }

      return
    }

    @sky.advance()
    for row in 0..@rows.size {
      invariant @tracks.size == old @tracks.size
        and @is_moving(course, row, tick)
        and @has_felt_the_wind(row)

      @move(row, course, cycles, tick)
    }

    @blow()
    @sight(tick)
    @watch(tick)
  }
}

// Sails the last boat on the water. With no shadows and no umpire, plain numbers are faster than
// rows.
simd fn Fleet.sail_last_boat(
  edit self,
  row: Size,
  course: Course,
  cycles: u16,
  first_tick: Int,
  last_tick: Int,
) {
  proved require @is_at(course, first_tick - 1) and 1 <= first_tick <= last_tick < 1 << 47
  proved require is_alone(@rows, row) and @has_felt_the_wind(0)
  claim @tracks.size == old @tracks.size and @has_sailed(course, last_tick)
  claim never panics
  claim terminates

  simd512.enable()
  lane: Lane = @rows[row].marks.racing.trailing_zeros()
  sail_on(
    @rows[row].hulls.boat(lane),
    edit @rows[row].marks.voyages[lane],
    edit @tracks[row * lanes + lane],
    edit @crews[row],
    lane,
    edit @sky,
    course,
    cycles,
    first_tick,
    last_tick,
  )
}

// Sails one boat to the end of its race.
inline fn sail_on(
  start: Boat,
  edit voyage: Voyage,
  edit track: List<Fix>,
  edit crew: Crew,
  lane: Lane,
  edit sky: Sky,
  course: Course,
  cycles: u16,
  first_tick: Int,
  last_tick: Int,
) {
  proved require voyage.is_racing() and voyage.has_followed(course, track)
  proved require 1 <= first_tick <= last_tick < 1 << 47
  proved require track.size == first_tick and track[track.size - 1].position == start.position
  proved require start.is_ready_to_sail()
  proved require lane < crew.size() and crew.account(lane).log.runs == track.size - 1
  claim voyage.has_followed(course, track) and 1 <= track.size <= last_tick + 1
  claim if voyage.is_racing() { track.size == last_tick + 1 }
  claim has_only_run(crew, old crew, lane, track.size - 1)

  var boat = start, panel = [u8(0); 256]
  for tick in first_tick..last_tick + 1 {
    invariant voyage.is_racing() and voyage.has_followed(course, track)
    invariant track.size == tick and track[tick - 1].position == boat.position
    invariant boat.is_ready_to_sail()
    invariant has_only_run(crew, old crew, lane, tick - 1)

    sky.advance()
    show_readings(edit panel, boat, voyage.target(course), none, tick)
    for address in Register.vane.address..=Register.clock.address {
      crew.cell(lane, address) = panel[address]
    }

    crew.run(only(lane), cycles)
    rudder = i8.wrap(crew.cell(lane, Register.rudder.address))
    from = boat.position
    boat.sail(Helm { rudder, winch: crew.cell(lane, Register.winch.address) }, course.far_corner)
    spec earlier = voyage
    voyage.follow(course, from, boat.position, tick)
    proof a_move_extends_a_track(earlier, voyage, course, track, Fix.of(boat, tick))
    track.push(Fix.of(boat, tick))
    if not voyage.is_racing() { return }

    boat.feel(sky.at_point(boat.position))
  }
}

// Runs a row's controllers, and then moves its boats.
simd fn Fleet.move(edit self, row: Size, course: Course, cycles: u16, tick: Int) {
  proved require row < @rows.size and @is_moving(course, row, tick) and 1 <= tick < 1 << 47
  proved require @has_felt_the_wind(row)
  claim @has_felt_the_wind(row + 1)
  claim never panics
  claim terminates
  claim @tracks.size == old @tracks.size and @is_moving(course, row + 1, tick)

  spec before = old self
  simd512.enable()
  edit boats = @rows[row]
  edit crew = @crews[row]
  racing = boats.marks.racing
  if racing == 0 { return }

  boats.read_instruments(tick, (register, readings) => crew.write(register.address, readings))
  crew.run(racing, cycles)
  (rudders, winches) = (crew.read(Register.rudder.address), crew.read(Register.winch.address))
  boats.hulls.sail(rudders, winches, course.far_corner)
  boats.sails.trim(boats.hulls)
  boats.marks.follow(course, @chart, boats.hulls, tick)

  edit tracks = @tracks
  for_each_lane(racing, lane => {
    invariant tracks.size == before.tracks.size and every boat, track in tracks {
      k = boat - row * lanes
      if 0 <= k < min(lane, lanes) and is_among(k, racing) {
        track == before.tracks[boat] + [Fix.of(boats.hulls.boat(k), tick)]
      } else {
        track == before.tracks[boat]
      }
    }

    tracks[row * lanes + lane].push(Fix.of(boats.hulls.boat(lane), tick))
  })

  prove every lane, voyage in boats.marks.voyages {
    if is_among(lane, racing) { voyage.has_followed(course, tracks[row * lanes + lane]) }
  } by {
    a_move_extends_a_track(
      before.rows[row].marks.voyages[lane],
      voyage,
      course,
      before.tracks[row * lanes + lane],
      Fix.of(boats.hulls.boat(lane), tick),
    )
  }

  prove @row_is_at(course, row, tick)
}

// Gives each boat its wind, less the deepest shadow that it's in.
simd fn Fleet.blow(edit self) {
  proved require every boats in @rows {
    boats.hulls.is_seaworthy() and boats.marks.knows_who_is_racing()
  }

  claim never panics
  claim terminates
  claim are_unmoved<lanes>(@rows, old @rows)
  claim if every boats in old @rows { boats.hulls.is_seaworthy() } {
    have_felt_the_wind<lanes>(@rows)
  }

  simd512.enable()
  for row in 0..@rows.size {
    boats = @rows[row]
    racing = boats.marks.racing
    if racing == 0 { continue }

    var shade = Shade<lanes>()
    for others in @rows {
      for_each_lane(others.marks.racing, other => {
        offsets = boats.hulls.offsets(others.hulls, _ => other)
        shade.add(racing, offsets, :to_sail, others.sails, _ => other)
      })
    }

    edit own = @rows[row]
    own.open_winds = @sky.at(own.hulls, racing)
    own.hulls.feel(shade.sheltered(own.open_winds))
  }
}

// Shows the umpire each boat's tack, bow and zones.
simd fn Fleet.sight(edit self, tick: Int) {
  claim never panics
  claim terminates
  claim are_unmoved<lanes>(@rows, old @rows)
  claim if have_felt_the_wind<lanes>(old @rows) { have_felt_the_wind<lanes>(@rows) }

  simd512.enable()
  for edit boats in @rows {
    if boats.marks.racing != 0 { boats.sight(tick) }
  }
}

// Each pair is judged twice, once from each boat's side, so that no result has to change lanes.
simd fn Fleet.watch(edit self, tick: Int) {
  proved require @has_every_boat()
  claim never panics
  claim terminates
  claim are_as_they_were<lanes>(@rows, old @rows)

  // Each new penalty is for a contact, and has the rule and the priority of the standing ruling.
  spec before = old self
  claim before.penalties.is_prefix_of(@penalties)
  claim every at in before.penalties.size..@penalties.size {
    is_upheld(@penalties[at], before.rows, @encounters, tick)
  }

  simd512.enable()
  earlier = @penalties.size
  edit penalties = @penalties
  for row in 0..@rows.size {
    invariant are_as_they_were<lanes>(@rows, before.rows)
    invariant every pairs in @encounters {
      every one in pairs { are_encounters<lanes>(one) }
    }

    invariant before.penalties.is_prefix_of(penalties)
    invariant every at in earlier..penalties.size {
      first_of(penalties[at]) < row * lanes
        and is_upheld(penalties[at], before.rows, @encounters, tick)
    }

    if @rows[row].marks.racing == 0 { continue }

    hails = watch_row(@rows, row, edit @encounters[row], edit penalties, tick)
    @rows[row].hails = hails
  }

  if penalties.size > earlier + 1 {
    penalties[earlier..].sort_by(
      foul => (max(foul.offender, foul.priority), min(foul.offender, foul.priority))
    )
  }
}

// Judges one row against each boat in the fleet, and returns its hails.
inline fn watch_row(
  rows: [Boats<lanes>],
  row: Size,
  edit pairs: [Encounters<lanes>],
  edit penalties: List<Penalty>,
  tick: Int,
) -> Hails<lanes> {
  proved require row < rows.size and rows[row].marks.racing != 0
  proved require every one in pairs { are_encounters<lanes>(one) }
  claim every one in pairs { are_encounters<lanes>(one) }
  claim (old penalties).is_prefix_of(penalties)
  claim every at in old penalties.size..penalties.size {
    first_of(penalties[at]) / lanes == row and is_upheld_by(penalties[at], rows, pairs, tick)
  }

  boats = rows[row]
  var hails = Hails<lanes>()
  for second in 0..pairs.size {
    invariant every one in pairs { are_encounters<lanes>(one) }
    invariant (old penalties).is_prefix_of(penalties)
    invariant every at in old penalties.size..penalties.size {
      first_of(penalties[at]) / lanes == row
        and second_of(penalties[at]) < second
        and is_upheld_by(penalties[at], rows, pairs, tick)
    }

    others = rows[second / lanes]
    other: Lane = second % lanes
    if not is_among(other, others.marks.racing) { continue }

    offsets = boats.hulls.offsets(others.hulls, _ => other)
    near = within_hail(offsets)
      & boats.marks.racing
      & ~(if row == second / lanes { only(other) } else { 0 })
    if near | lanes_where<lanes>(k => pairs[second][k] != 0) == 0 { continue }

    fouls =
      judge(edit pairs[second], near, offsets, boats.situations, others.situations, _ => other)
    for_each_lane(fouls, own => {
      invariant (old penalties).is_prefix_of(penalties)
      invariant every at in old penalties.size..penalties.size {
        first_of(penalties[at]) / lanes == row
          and second_of(penalties[at]) <= second
          and is_upheld_by(penalties[at], rows, pairs, tick)
      }

      prove is_among(own, fouls)
      first = row * lanes + own
      if first < second {
        penalties.push(penalty_for(standing_ruling(pairs[second][own]), first, second, tick))
      }
    })

    hails.hail_own(pairs[second], offsets)
  }

  hails
}

pub spec fn Fleet.has_had_a_run_for_each_move(self) -> Bool {
  @has_every_boat() and every boat, track in @tracks {
    @crews[boat / lanes].account(boat % lanes).log.runs == track.size - 1
  }
}

pub fn Fleet.outcome(self, boat: Size, course: Course, time_added: Duration) -> Outcome {
  claim if result is :finished(time) { time.corrected == time.elapsed + time_added }
  claim every last_tick: Int {
    if @has_sailed(course, last_tick) {
      is_whole(@tracks[boat]) and has_earned(course, @tracks[boat], last_tick, result)
    }
  }

  fix = @tracks[boat].last() else panic("a track starts at its berth")
  @rows[boat / lanes].marks.voyages[boat % lanes].outcome(course, fix.position, time_added)
}
