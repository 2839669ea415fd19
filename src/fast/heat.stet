// The fast twin of the ticks in plain/race.stet for up to 32 races of a series, which are sailed
// together. Each race is a lane, and each entry has a row.

part proofs/heat

import cpu/simd512
import ../course { Course, largest_fleet }
import ../draw { lineup }
import ../plain/panel { Register }
import ../plain/wind { Weather, weather_of_race }
import ../score { add_to_count }
import ../standings { Outcome }
import ./boats { Boats, are_as_they_were, are_unmoved, have_felt_the_wind }
import ./gusts { Skies }
import ./hails { Hails }
import ./judges { Encounters, are_encounters, judge, ruling_in, standing_ruling, within_hail }
import ./marks { Chart }
import ./routine { Routine }
import ./rows { Lane, Lanes, for_each_lane, heat_size, is_among, lanes_where }
import ./shadows { Shade }
import ./squad { Half, Squad }

pub type Heat {
  pub readonly races: Size,
  skies: Skies,
  pub readonly rows: List<Boats<heat_size>>,
  encounters: List<Encounters<heat_size>>,  // for the pairs (0, 1), (0, 2), (1, 2) and so on
  fouls: List<[Int; heat_size]>,
}
  claim @races <= heat_size and @fouls.size == @rows.size <= largest_fleet
  claim @encounters.size == @rows.size * (@rows.size - 1) / 2
  claim every row in @encounters { are_encounters<heat_size>(row) }

// Makes the heat that starts with race number `first`, and has up to 32 of the `races` that are
// left.
pub fn Heat.new(
  course: Course,
  chart: Chart,
  weather: Weather,
  routines: [Routine],
  first: Size,
  races: Size,
) -> Heat {
  proved require routines.size <= largest_fleet and first + races <= 1 << 56
  claim result.is_ready(course, chart, routines.size)
  claim never panics

  entries = routines.size
  skies = Skies(weather_of_race(weather, first), course.far_corner)
  berths = course.berths(entries)
  lineups =
    List.filled_by(min(races, heat_size), lane => lineup(weather.seed, entries, first + lane))
  rows = List.filled_by(entries, entry => {
    places = lineups.map(order => berths[order.find(entry) else panic("each entry has a berth")])
    heeds_hails = routines[entry].heeds_hails()
    Boats<heat_size>(course, chart, places, heeds_hails, (hulls, racing) => skies.at(hulls, racing))
  })

  // The package proves without these steps, but a program that imports it needs them.
  prove every boats in rows { boats.is_ready(course, chart) }
  prove every boats in rows { boats.marks.voyages.size == min(races, heat_size) }
  prove have_felt_the_wind<heat_size>(rows)
  Heat {
    races: min(races, heat_size),
    skies,
    rows,
    encounters: List.filled(entries * (entries - 1) / 2, [0; heat_size]),
    fouls: List.filled(entries, [0; heat_size]),
  }
}

// The races in which an entry is still on the water.
pub fn Heat.racing(self, entry: Size) -> Lanes { @rows[entry].marks.racing }

// Writes each entry's instruments to this heat's half of its squad.
pub simd fn Heat.show_readings(self, edit squads: [Squad], half: Half, tick: Int) {
  proved require squads.size == @rows.size
  claim never panics
  claim every entry, one in squads { one.is_only_written_since((old squads)[entry]) }

  simd512.enable()
  for entry, boats in @rows {
    if boats.marks.racing == 0 { continue }

    edit squad = squads[entry]
    boats.read_instruments(
      tick,
      (register, readings) => squad.write(register.address, half, readings),
    )
  }
}

// Does the rest of a tick, once the controllers have run.
pub simd fn Heat.sail(
  edit self,
  course: Course,
  chart: Chart,
  squads: [Squad],
  half: Half,
  tick: Int,
) {
  proved require chart.is_of(course) and @is_ready(course, chart, squads.size)
  proved require 1 <= tick < 1 << 47

  // No boat moves unless its controller has had exactly one run in each tick so far.
  proved require @has_had_runs(squads, half, tick)

  // Each boat's move reaches its voyage, and no boat comes back once it has finished.
  claim @is_ready(course, chart, squads.size)
  claim every entry, boats in @rows { has_moved(boats, (old @rows)[entry], course, tick) }
  claim never panics except [add_to_count]
  claim terminates

  simd512.enable()
  if @rows.all(boats => boats.marks.racing == 0) { return }

  for entry, edit boats in @rows {
    invariant every at, one in @rows {
      one.is_ready(course, chart)
        and if at < entry {
          has_moved(one, (old @rows)[at], course, tick)
        } else {
          identical(one, (old @rows)[at])
        }
    }

    if boats.marks.racing == 0 { continue }

    rudders = squads[entry].read(Register.rudder.address, half)
    boats.hulls.sail(rudders, squads[entry].read(Register.winch.address, half), course.far_corner)
    boats.sails.trim(boats.hulls)
    boats.marks.follow(course, chart, boats.hulls, tick)
    (boats.shade, boats.hails) = (Shade<heat_size>(), Hails<heat_size>())
  }

  spec moved = @rows
  @skies.advance()
  @cast_shadows()
  for entry, edit boats in @rows {
    invariant are_unmoved<heat_size>(@rows, moved)

    racing = boats.marks.racing
    if racing == 0 { continue }

    boats.open_winds = @skies.at(boats.hulls, racing)
    boats.hulls.feel(boats.shade.sheltered(boats.open_winds))
    boats.sight(tick)
  }

  @watch()
}

simd fn Heat.cast_shadows(edit self) {
  claim are_as_they_were<heat_size>(@rows, old @rows)
  claim never panics

  simd512.enable()
  for second in 1..@rows.size {
    if @rows[second].marks.racing == 0 { continue }

    for first in 0..second {
      @rows.edit_two(first, second, (edit a, edit b) => {
        both = a.marks.racing & b.marks.racing
        if both == 0 { return }

        offsets = a.hulls.offsets(b.hulls, lane => lane)
        b.shade.add(both, offsets, :from_sail, a.sails, lane => lane)
        a.shade.add(both, offsets, :to_sail, b.sails, lane => lane)
      })
    }
  }
}

simd fn Heat.watch(edit self) {
  claim are_as_they_were<heat_size>(@rows, old @rows)
  claim never panics except [add_to_count]

  simd512.enable()
  edit fouls = @fouls
  for second in 1..@rows.size {
    if @rows[second].marks.racing == 0 { continue }

    for first in 0..second {
      edit encounters = @encounters[second * (second - 1) / 2 + first]
      @rows.edit_two(first, second, (edit a, edit b) => {
        both = a.marks.racing & b.marks.racing
        if both == 0 { return }

        offsets = a.hulls.offsets(b.hulls, lane => lane)
        near = within_hail(offsets) & both
        if near | lanes_where<heat_size>(k => encounters[k] != 0) == 0 { return }

        broken = judge(edit encounters, near, offsets, a.situations, b.situations, lane => lane)
        count_fouls(edit fouls, first, second, broken, encounters)
        if a.heeds_hails { a.hails.hail_own(encounters, offsets) }
        if b.heeds_hails { b.hails.hail_other(encounters, offsets) }
      })
    }
  }
}

inline fn count_fouls(
  edit fouls: [[Int; heat_size]],
  first: Size,
  second: Size,
  broken: Lanes,
  encounters: Encounters<heat_size>,
) {
  proved require first < second < fouls.size
  proved require every lane: Lane {
    if is_among(lane, broken) { ruling_in(encounters[lane]) is not none }
  }

  // Each goes to the boat that didn't have priority, and to no other.
  claim every entry, counts in fouls {
    every k: Lane {
      counts[k]
        == (old fouls)[entry][k]
          + Int(is_among(k, broken) and is_offender(entry, first, second, encounters[k]))
    }
  }

  for_each_lane(broken, lane => {
    invariant every entry, counts in fouls {
      every k: Lane {
        counts[k]
          == (old fouls)[entry][k] + Int(
            k < lane and is_among(k, broken) and is_offender(entry, first, second, encounters[k])
          )
      }
    }

    offender = if standing_ruling(encounters[lane]).priority is :first { second } else { first }
    add_to_count(edit fouls[offender][lane], 1)
  })
}

pub fn Heat.penalties(self, race: Lane, entry: Size) -> Int { @fouls[entry][race] }

// Returns each entry's outcome in one race.
pub fn Heat.outcomes(self, race: Lane, course: Course, penalty: Duration) -> List<Outcome> {
  proved require every boats in @rows {
    race < boats.marks.voyages.size and boats.marks.is_on(course)
  }

  claim never panics
  claim result.size == @rows.size
  claim every entry, outcome in result {
    if outcome is :finished(time) {
      time.corrected == time.elapsed + penalty * @penalties(race, entry)
    }
  }

  List.filled_by(@rows.size, entry => {
    @rows[entry].outcome(race, course, penalty * @penalties(race, entry))
  })
}
