// Runs a fleet around a course, with boats, wind and umpire advancing together.

import ./controller { Controller, Program }
import ./course { Course, largest_fleet }
import ./crew { Crew }
import ./fleet { Fleet }
import ./plain
import ./racer { Fix }
import ./rows { lanes }
import ./shortening { Tolerance, is_shortening_of, keeps_its_fouls, shorten_tracks }
import ./standings { Standing, finishing_order, is_ranked, lists_each_once }
import ./tracks { has_earned, is_whole }
import ./umpire { Penalty, clear_distance }
import ./voyage { tick_length }
import ./wind { Weather }

pub data Settings {
  cycles_per_tick: u16 = 64,
  time_limit: Duration = 10m,
  penalty: Duration = 10s,   // what each one adds to a boat's time
  tolerance: Tolerance = 0,  // Above 0, a report's tracks leave fixes out.
} where time_limit >= 0s and penalty >= 0s

// Boats are numbered by their places in the list of programs.
pub data Report {
  order: List<Standing>,
  penalties: List<Penalty>,
  tracks: List<List<Fix>>,  // With no tolerance, fix n is from tick n.
}

// Each boat is listed once and in its place, and only its own penalties are added to its time.
pub spec fn Report.is_scored_fairly(self, boats: Int, penalty: Duration) -> Bool {
  lists_each_once(@order, boats) and is_ranked(@order) and every standing in @order {
    if standing.outcome is :finished(time) {
      time.corrected
        == time.elapsed + penalty * @penalties.count(foul => foul.offender == standing.boat)
    }
  }
}

// Each boat's outcome is the one that its track in the report has earned.
pub spec fn Report.is_true_to_its_tracks(self, course: Course, time_limit: Duration) -> Bool {
  @tracks.size == @order.size and every standing in @order {
    standing.boat < @tracks.size
      and has_earned(course, @tracks[standing.boat], time_limit / tick_length, standing.outcome)
  }
}

pub spec fn Report.has_whole_tracks(self) -> Bool {
  every standing in @order {
    standing.boat < @tracks.size and is_whole(@tracks[standing.boat])
  }
}

// It differs from the whole report only in its tracks, and with no tolerance, not at all.
pub spec fn Report.is_shortened_from(self, whole: Report, tolerance: Int) -> Bool {
  @order == whole.order
    and @penalties == whole.penalties
    and if tolerance == 0 {
      @tracks == whole.tracks
    } else {
      @tracks.size == whole.tracks.size and every boat, track in @tracks {
        is_shortening_of(track, whole.tracks[boat], tolerance)
          and keeps_its_fouls(track, whole.tracks[boat], boat, @penalties)
      }
    }
}

pub data CrowdedStart { boats: Size, room_for: Int }

CrowdedStart is Shown {
  fn text(self) -> Text {
    "the start line has room for {@room_for} of the {@boats} boats"
  }
}

// Sails one race, and only then shortens its tracks.
pub fn race(
  course: Course,
  weather: Weather,
  programs: [Program],
  settings: Settings = Settings {},
) -> Report fails CrowdedStart {
  claim never panics
  claim terminates
  claim fails == is_crowded(course, programs.size)
  claim if succeeds { result.is_scored_fairly(programs.size, settings.penalty) }
  claim if succeeds { result.is_true_to_its_tracks(course, settings.time_limit) }
  claim if succeeds {
    whole = whole_race(course, weather, programs, Settings { ..settings, tolerance: 0 })
    whole.is_true_to_its_tracks(course, settings.time_limit)
      and whole.has_whole_tracks()
      and result.is_shortened_from(whole, settings.tolerance)
  }

  // Whatever the tolerance, the cycles are those that `whole_race` claims.
  claim before Controller.run(_, _, cycles) { cycles == settings.cycles_per_tick }
  claim before Crew.run(_, _, cycles) { cycles == settings.cycles_per_tick }
  claim before Fleet.outcome(fleet, _, _, _) { fleet.has_had_a_run_for_each_move() }

  var report = whole_race(course, weather, programs, Settings { ..settings, tolerance: 0 })
  if settings.tolerance > 0 {
    // The order lists every boat, so each track is one that it vouches for.
    proof pigeonhole_in_range(report.order, standing => standing.boat, 0, programs.size)
    report.tracks = shorten_tracks(course, report.tracks, report.penalties, settings.tolerance)
  }

  report
}

pub proof fn a_tolerance_changes_no_result(
  course: Course,
  weather: Weather,
  programs: [Program],
  settings: Settings,
  tolerance: Tolerance,
) {
  require not is_crowded(course, programs.size)

  spec one = race(course, weather, programs, settings)
  spec other = race(course, weather, programs, Settings { ..settings, tolerance })
  claim one.order == other.order and one.penalties == other.penalties
}

// Sails until every boat has finished or time has run out, with a fix for each tick.
pub fn whole_race(
  course: Course,
  weather: Weather,
  programs: [Program],
  settings: Settings,
) -> Report fails CrowdedStart {
  claim never panics
  claim terminates
  claim fails == is_crowded(course, programs.size)
  claim if succeeds { result.is_scored_fairly(programs.size, settings.penalty) }
  claim if succeeds { result.is_true_to_its_tracks(course, settings.time_limit) }
  claim if succeeds { result.has_whole_tracks() }

  // Every run of a controller is given the same cycles, and each boat has had one for each move.
  claim before Controller.run(_, _, cycles) { cycles == settings.cycles_per_tick }
  claim before Crew.run(_, _, cycles) { cycles == settings.cycles_per_tick }
  claim before Fleet.outcome(fleet, _, _, _) { fleet.has_had_a_run_for_each_move() }

  // Fusing a program takes as long as running it plainly for 50 ticks.
  if settings.time_limit < 5s and programs.size <= lanes {
    plain.race(course, weather, programs, settings)
  } else {
    race_in_rows(course, weather, programs, settings)
  }
}

fn race_in_rows(course: Course, weather: Weather, programs: [Program], settings: Settings) -> Report
    fails CrowdedStart {
  claim never panics
  claim terminates
  claim fails == is_crowded(course, programs.size)
  claim if succeeds { result.is_scored_fairly(programs.size, settings.penalty) }
  claim if succeeds { result.is_true_to_its_tracks(course, settings.time_limit) }
  claim if succeeds { result.has_whole_tracks() }

  check_room(course, programs.size)
  var fleet = Fleet(course, weather, programs)
  fleet.sail(course, settings.cycles_per_tick, settings.time_limit / tick_length)

  var fouls = List.filled(programs.size, 0)
  for at, penalty in fleet.penalties {
    invariant every boat, count in fouls {
      count == fleet.penalties[..at].count(foul => foul.offender == boat)
    }

    fouls[penalty.offender] += 1
  }

  outcomes = List.filled_by(
    programs.size,
    boat => fleet.outcome(boat, course, settings.penalty * fouls[boat]),
  )

  Report {
    order: finishing_order(outcomes),
    penalties: take fleet.penalties,
    tracks: take fleet.tracks,
  }
}

// The start line needs 2 m for each boat, unless there's only one.
pub spec fn is_crowded(course: Course, boats: Int) -> Bool {
  (from, to) = (course.start.from, course.start.to)
  length_squared = (to.x - from.x) * (to.x - from.x) + (to.y - from.y) * (to.y - from.y)
  boats > 1 and 2000 * boats * 2000 * boats > length_squared
}

// Boats have to start clear of each other, or some would be penalized before they could move.
pub fn check_room(course: Course, boats: Size) fails CrowdedStart {
  claim fails == is_crowded(course, boats)
  claim if succeeds { boats <= largest_fleet }

  room_for = room_on_line(course)
  if boats > room_for { fail CrowdedStart { boats, room_for } }
}

// The most boats that can start together. One fits any line.
pub fn room_on_line(course: Course) -> Int {
  claim 1 <= result <= largest_fleet
  claim every boats: Size { is_crowded(course, boats) == (boats > result) }

  line_length = course.start.from.to(course.start.to).length_squared().isqrt()
  max(line_length / clear_distance, 1)
}
