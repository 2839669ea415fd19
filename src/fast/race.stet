// The fast twin of plain/race.stet, for a race that's sailed by itself.

import ../course { Course }
import ../plain/voyage { tick_length }
import ../plain/wind { Weather }
import ../program { Program }
import ../report { Report, are_within_fleet, penalty_counts }
import ../settings { SailingSettings }
import ../standings { finishing_order }
import ../start_line { CrowdedStart, check_room, is_crowded }
import ./fleet { Fleet }

pub fn race(
  course: Course,
  weather: Weather,
  programs: [Program],
  settings: SailingSettings,
) -> Report fails CrowdedStart {
  claim never panics
  claim terminates
  claim fails == is_crowded(course, programs.size)
  claim if succeeds { result.is_scored_fairly(programs.size, settings.penalty) }
  claim if succeeds { result.is_true_to_its_tracks(course, settings.time_limit) }
  claim if succeeds { result.has_whole_tracks() }
  claim if succeeds { are_within_fleet(result.penalties, programs.size) }

  check_room(course, programs.size)
  var fleet = Fleet(course, weather, programs)
  fleet.sail(course, settings.cycles_per_tick, settings.time_limit / tick_length)

  fouls = penalty_counts(fleet.penalties, programs.size)
  outcomes = List.filled_by(
    programs.size,
    boat => fleet.outcome(boat, course, settings.penalty * fouls[boat]),
  )

  Report {
    order: finishing_order(outcomes),
    penalties: take fleet.penalties,
    tracks: take fleet.tracks,
  }
}
