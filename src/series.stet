// Many races between the same programs, scored by low points.

import parallel
import ./controller { Program }
import ./course { Course }
import ./race { CrowdedStart, Report, Settings, race }
import ./wind { Weather }

// The points are the sum of a boat's places, so fewer is better.
pub data Score { points: Int = 0, wins: Int = 0, finishes: Int = 0, penalties: Int = 0 }

// Race n uses the weather's seed plus n, and moves the first n programs to the end of the line.
// Returns a score for each program, in the order that they were given.
pub fn series(
  course: Course,
  weather: Weather,
  programs: [Program],
  races: Size,
  settings: Settings = Settings {},
) -> List<Score> fails CrowdedStart {
  if programs.is_empty() { return [] }

  // Each race is boiled down to its scores at once, so that only a few have tracks in memory.
  results = parallel.map(List.filled_by(races, number => number), number => {
    shift = number % programs.size
    lineup = programs[shift..] + programs[..shift]
    report =
      race(course, Weather { ..weather, seed: weather.seed +% u64(number) }, lineup, settings)
    scores_of(report, shift)
  })

  List.filled_by(programs.size, program => Score {
    points: results.sum(scores => scores[program].points),
    wins: results.sum(scores => scores[program].wins),
    finishes: results.sum(scores => scores[program].finishes),
    penalties: results.sum(scores => scores[program].penalties),
  })
}

// Undoes the lineup's shift, so that the scores are in the programs' own order.
fn scores_of(report: Report, shift: Size) -> List<Score> {
  var scores = List.filled(report.order.size, Score {})
  for standing in report.order {
    has_finished = standing.outcome is :finished(_)
    scores[(standing.boat + shift) % report.order.size] = Score {
      points: standing.place,
      wins: Int(has_finished and standing.place == 1),
      finishes: Int(has_finished),
      penalties: report.penalties.count(penalty => penalty.offender == standing.boat),
    }
  }

  scores
}
