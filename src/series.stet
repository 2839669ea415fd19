// Many races between the same programs, scored by low points.

import parallel
import ./course { Course }
import ./draw { lineup }
import ./fast/flight { flights }
import ./fast/routine { Routine }
import ./fast/rows { heat_size, lanes }
import ./plain/wind { Weather, weather_of_race }
import ./program { Program }
import ./race { whole_race }
import ./report { penalty_counts }
import ./score { Score }
import ./settings { SailingSettings, Settings }
import ./start_line { CrowdedStart, check_room, is_crowded }

// Race n uses the weather's seed plus n, and the berths that `lineup` names for it.
// Returns a score for each program, in the order that they were given.
pub fn series(
  course: Course,
  weather: Weather,
  programs: [Program],
  races: Size,
  settings: Settings = Settings {},
) -> List<Score> fails CrowdedStart {
  claim fails == (races > 0 and is_crowded(course, programs.size))
  claim if succeeds { result.size == programs.size }

  if programs.is_empty() or races == 0 { return List.filled(programs.size, Score {}) }
  check_room(course, programs.size)
  sailing = SailingSettings(settings)

  // A single heat would leave all but one core idle, and a large fleet fills rows by itself.
  parts = if races <= heat_size or programs.size > 4 * lanes {
    parallel.filled_by(races, number => score_race(course, weather, programs, number, sailing))
  } else {
    routines = programs.map(program => Routine(program))
    parallel.map(flights(races), flight => flight.sail(course, weather, routines, sailing))
  }

  var totals = List.filled(programs.size, Score {})
  for scores in parts {
    for entry, score in scores { totals[entry].add(score) }
  }

  totals
}

// Sails one of the races by itself, and returns each entry's score in it.
fn score_race(
  course: Course,
  weather: Weather,
  programs: [Program],
  number: Size,
  settings: SailingSettings,
) -> List<Score> fails CrowdedStart {
  require programs.size > 0
  claim fails == is_crowded(course, programs.size)
  claim if succeeds { result.size == programs.size }
  claim never panics
  claim terminates

  entries = lineup(weather.seed, programs.size, number)
  gusts = weather_of_race(weather, number)
  report = whole_race(course, gusts, entries.map(entry => programs[entry]), settings)
  fouls = penalty_counts(report.penalties, programs.size)

  // The scores are in the programs' own order, and not the lineup's.
  var scores = List.filled(programs.size, Score {})
  for standing in report.order {
    scores[entries[standing.boat]] = Score.of(standing, fouls[standing.boat])
  }

  scores
}
