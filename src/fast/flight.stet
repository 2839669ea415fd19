// One core's share of a series, which is one or two heats whose controllers are run together.

import ../course { Course, largest_fleet }
import ../plain/voyage { tick_length }
import ../plain/wind { Weather }
import ../score { Score, add_to_count }
import ../settings { SailingSettings }
import ../standings { finishing_order }
import ./heat { Heat }
import ./marks { Chart }
import ./routine { Routine }
import ./rows { Lane, heat_size, is_among }
import ./squad { Squad, squad_size }

pub data Flight { first: Size, races: Size }

// Shares the heats evenly among a number of flights that four cores can share evenly in turn.
pub fn flights(races: Size) -> List<Flight> {
  require races > 0
  claim every flight in result {
    flight.races <= squad_size and flight.first + flight.races <= races
  }

  // Each race is in exactly one of them.
  claim result.first()?.first == 0
  claim every at, flight in result {
    flight.first + flight.races == (result.get(at + 1)?.first else races)
  }

  claim never panics

  heats = races.ceil_div(heat_size)
  count = min(races.ceil_div(squad_size).round_up(4), heats)
  start = List.filled_by(count + 1, at => {
    min((heats / count * at + min(at, heats % count)) * heat_size, races)
  })

  List.filled_by(count, at => Flight { first: start[at], races: start[at + 1] - start[at] })
}

// Returns each entry's score in its races.
pub fn Flight.sail(
  self,
  course: Course,
  weather: Weather,
  routines: [Routine],
  settings: SailingSettings,
) -> List<Score> {
  // These are checked at run time, since an importer's proof can't follow them into parallel work.
  require @races <= squad_size, routines.size <= largest_fleet, @first + @races <= 1 << 56
  claim result.size == routines.size
  claim never panics except [add_to_count]
  claim terminates

  // Each race is sailed and scored by the settings.
  claim before Squad.run(_, _, _, cycles) { cycles == settings.cycles_per_tick }
  claim before Heat.outcomes(_, _, _, penalty) { penalty == settings.penalty }

  chart = Chart(course)
  var squads = routines.map(routine => Squad(routine)), heats = List<Heat>()
  for done in 0..@races by heat_size {
    heats.push(Heat(course, chart, weather, routines, @first + done, @races - done))
  }

  for tick in 1..settings.time_limit / tick_length + 1 {
    invariant squads.size == routines.size and heats.size <= 2
    invariant every entry, squad in squads { squad.is_ready_for(routines[entry]) }
    invariant every half, one in heats {
      one.is_ready(course, chart, routines.size) and one.has_had_runs(squads, half, tick - 1)
    }

    for half, one in heats { one.show_readings(edit squads, half, tick) }

    var is_over = true
    for entry, edit squad in squads {
      invariant every at, one in squads { one.is_ready_for(routines[at]) }
      invariant every half, one in heats {
        every at in 0..squads.size {
          every lane: Lane {
            if is_among(lane, one.racing(at)) {
              squads[at].runs(half * heat_size + lane) == if at < entry { tick } else { tick - 1 }
            }
          }
        }
      }

      racing = still_racing(heats, entry)
      if racing == 0 { continue }

      squad.run(routines[entry], racing, settings.cycles_per_tick)
      is_over = false
    }

    if is_over { break }
    for half, edit one in heats {
      invariant every at, other in heats {
        other.is_ready(course, chart, routines.size) and other.has_had_runs(squads, at, tick)
      }

      one.sail(course, chart, squads, half, tick)
    }
  }

  var scores = List.filled(routines.size, Score {})
  for one in heats {
    for lane in 0..one.races {
      for standing in finishing_order(one.outcomes(lane, course, settings.penalty)) {
        scores[standing.boat].add(Score.of(standing, one.penalties(lane, standing.boat)))
      }
    }
  }

  scores
}

// The lanes of an entry's squad whose boats are on the water.
inline fn still_racing(heats: [Heat], entry: Size) -> u64 {
  proved require heats.size <= 2 and every one in heats { entry < one.rows.size }
  claim every half, one in heats {
    every lane: Lane {
      squad.has(result, half * heat_size + lane) == is_among(lane, one.racing(entry))
    }
  }

  var racing: u64 = 0
  for half, one in heats { racing |= u64(one.racing(entry)) << (half * heat_size) }
  racing
}
