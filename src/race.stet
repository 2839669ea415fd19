// One race, by the plain code or the fast, with its tracks shortened afterward.

import ./course { Course }
import ./fast/crew { Crew }
import ./fast/fleet { Fleet }
import ./fast/race as fast
import ./fast/rows { lanes }
import ./plain/controller { Controller }
import ./plain/race as plain
import ./plain/wind { Weather }
import ./program { Program }
import ./report { Report, are_within_fleet }
import ./settings { SailingSettings, Settings }
import ./shortening { Tolerance, shorten_tracks }
import ./start_line { CrowdedStart, is_crowded }

// Sails one race, and only then shortens its tracks.
pub fn race(
  course: Course,
  weather: Weather,
  programs: [Program],
  settings: Settings = Settings {},
) -> Report fails CrowdedStart {
  claim never panics
  claim terminates
  claim fails == is_crowded(course, programs.size)
  claim if succeeds { result.is_scored_fairly(programs.size, settings.penalty) }
  claim if succeeds { result.is_true_to_its_tracks(course, settings.time_limit) }
  claim if succeeds {
    whole = whole_race(course, weather, programs, SailingSettings(settings))
    whole.is_true_to_its_tracks(course, settings.time_limit)
      and whole.has_whole_tracks()
      and result.is_shortened_from(whole, settings.tolerance)
  }

  // Whatever the tolerance, the cycles are those that `whole_race` claims.
  claim before Controller.run(_, _, cycles) { cycles == settings.cycles_per_tick }
  claim before Crew.run(_, _, cycles) { cycles == settings.cycles_per_tick }
  claim before Fleet.outcome(fleet, _, _, _) { fleet.has_had_a_run_for_each_move() }

  var report = whole_race(course, weather, programs, SailingSettings(settings))
  if settings.tolerance > 0 {
    // The order lists every boat, so each track is one that it vouches for.
    proof pigeonhole_in_range(report.order, standing => standing.boat, 0, programs.size)
    report.tracks = shorten_tracks(course, report.tracks, report.penalties, settings.tolerance)
  }

  report
}

pub proof fn a_tolerance_changes_no_result(
  course: Course,
  weather: Weather,
  programs: [Program],
  settings: Settings,
  tolerance: Tolerance,
) {
  require not is_crowded(course, programs.size)

  spec one = race(course, weather, programs, settings)
  spec other = race(course, weather, programs, Settings { ..settings, tolerance })
  claim one.order == other.order and one.penalties == other.penalties
}

// Sails until every boat has finished or time has run out, with a fix for each tick.
pub fn whole_race(
  course: Course,
  weather: Weather,
  programs: [Program],
  settings: SailingSettings,
) -> Report fails CrowdedStart {
  claim never panics
  claim terminates
  claim fails == is_crowded(course, programs.size)
  claim if succeeds { result.is_scored_fairly(programs.size, settings.penalty) }
  claim if succeeds { result.is_true_to_its_tracks(course, settings.time_limit) }
  claim if succeeds { result.has_whole_tracks() }
  claim if succeeds { are_within_fleet(result.penalties, programs.size) }

  // Every run of a controller is given the same cycles, and each boat has had one for each move.
  claim before Controller.run(_, _, cycles) { cycles == settings.cycles_per_tick }
  claim before Crew.run(_, _, cycles) { cycles == settings.cycles_per_tick }
  claim before Fleet.outcome(fleet, _, _, _) { fleet.has_had_a_run_for_each_move() }

  // Fusing a program takes as long as running it plainly for 50 ticks.
  if settings.time_limit < 5s and programs.size <= lanes {
    plain.race(course, weather, programs, settings)
  } else {
    fast.race(course, weather, programs, settings)
  }
}
