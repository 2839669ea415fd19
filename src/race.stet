// Runs a fleet around a course, with boats, wind and umpire advancing together.

import ./controller { Program }
import ./course { Course }
import ./fleet { Fleet }
import ./plain
import ./racer { Fix }
import ./rows { lanes }
import ./standings { Standing, finishing_order }
import ./umpire { Penalty, clear_distance }
import ./voyage { tick_length }
import ./wind { Weather }

pub data Settings {
  cycles_per_tick: u16 = 64,
  time_limit: Duration = 10m,
  penalty: Duration = 10s,  // what each one adds to a boat's time
} where time_limit >= 0s and penalty >= 0s

// Boats are numbered by their places in the list of programs.
pub data Report {
  order: List<Standing>,
  penalties: List<Penalty>,
  tracks: List<List<Fix>>,  // Fix n is from tick n, and fix 0 is the start.
}

pub data CrowdedStart { boats: Size, room_for: Int }

CrowdedStart is Shown {
  fn text(self) -> Text {
    "the start line has room for {@room_for} of the {@boats} boats"
  }
}

// Sails one race, until every boat has finished or time has run out.
pub fn race(
  course: Course,
  weather: Weather,
  programs: [Program],
  settings: Settings = Settings {},
) -> Report fails CrowdedStart {
  // Fusing a program takes as long as running it plainly for 50 ticks.
  if settings.time_limit < 5s and programs.size <= lanes {
    plain.race(course, weather, programs, settings)
  } else {
    race_in_rows(course, weather, programs, settings)
  }
}

fn race_in_rows(course: Course, weather: Weather, programs: [Program], settings: Settings) -> Report
    fails CrowdedStart {
  check_room(course, programs.size)
  var fleet = Fleet(course, weather, programs)
  fleet.sail(course, settings.cycles_per_tick, settings.time_limit / tick_length)

  var fouls = List.filled(programs.size, 0)
  for penalty in fleet.penalties { fouls[penalty.offender] += 1 }
  outcomes = List.filled_by(
    programs.size,
    boat => fleet.outcome(boat, course, settings.penalty * fouls[boat]),
  )

  Report {
    order: finishing_order(outcomes),
    penalties: take fleet.penalties,
    tracks: take fleet.tracks,
  }
}

// Boats have to start clear of each other, or some would be penalized before they could move.
pub fn check_room(course: Course, boats: Size) fails CrowdedStart {
  line_length = course.start.from.to(course.start.to).length_squared().isqrt()
  room_for = max(line_length / clear_distance, 1)
  if boats > room_for { fail CrowdedStart { boats, room_for } }
}
