// Sails every race of a contest in its groups, and scores them.

import parallel
import ./controller { Program }
import ./race { race }
import ./ranking { RaceResult, Row, rank_entries }
import ./stages { BadContest, Stage, check_limits, stage_of }
import ./wind { Weather }

// Returns the table's rows, from first to last. The seed is the draw's.
pub fn contest(programs: [Program], stages: [Stage], discards: Size, seed: u64) -> List<Row>
    fails BadContest {
  check_limits(stages)

  // Races count from 0, so one is left if there's a race with this number.
  if discards > 0 and stage_of(stages, discards) is none { fail :too_many_discards }
  if programs.is_empty() { return [] }

  races = parallel.filled_by(stages.sum(stage => stage.races), number => {
    at = stage_of(stages, number) else panic("each race is in a stage")
    sail_race(programs, stages[at], number, seed)
  })

  rank_entries(List.filled_by(programs.size, entry => races.map(one => one[entry])), discards)
}

// Returns each entry's result in one race, in the order of entry.
fn sail_race(programs: [Program], stage: Stage, number: Size, seed: u64) -> List<RaceResult> {
  groups = stage.groups(programs.size, number, seed)
  gusts = Weather { ..stage.weather, seed: stage.weather.seed +% u64(number) }

  var results = List<RaceResult?>.filled(programs.size, none)
  for group, entries in groups {
    fleet = entries.map(entry => programs[entry])
    report = race(stage.course, gusts, fleet, stage.settings) catch _ { panic("each group fits") }
    for standing in report.order {
      results[entries[standing.boat]] = RaceResult {
        group,
        berth: standing.boat,
        place: standing.place,
        outcome: standing.outcome,
        penalties: report.penalties.count(foul => foul.offender == standing.boat),

        // The first group is the largest.
        points: if standing.outcome is :finished(_) { standing.place } else { groups[0].size + 1 },
      }
    }
  }

  results.map(one => one else panic("each entry is in a group"))
}
