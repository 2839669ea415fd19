// Sails every race of a contest in its groups, and scores them.

import parallel
import ./plain/wind { Weather, weather_of_race }
import ./program { Program }
import ./race { race, whole_race }
import ./ranking { RaceResult, Row, has_a_row_for_each, is_in_rank_order, rank_entries }
import ./report { Report, are_within_fleet, penalty_counts }
import ./settings { SailingSettings }
import ./stages { BadContest, Stage, are_even, check_limits, is_in_stage, race_count, stage_of }
import ./start_line { is_crowded }

pub spec fn is_refused(stages: [Stage], discards: Int) -> Bool {
  stages.any(stage => stage.limit == 0) or (discards > 0 and discards >= race_count(stages))
}

// The entry has the berth that this names, and this is what its group gives when sailed by itself.
pub spec fn is_true_to_its_group(
  one: RaceResult,
  entry: Int,
  programs: [Program],
  stage: Stage,
  number: Size,
  groups: [List<Size>],
) -> Bool {
  opaque

  entries = groups.get(one.group) else return false
  entries.get(one.berth) == entry
    and entries.all(other => other < programs.size)
    and group_report(programs, stage, number, entries) is some(report)
    and is_reported(one, report)
    and has_its_points(one, groups)
}

spec fn is_reported(one: RaceResult, report: Report) -> Bool {
  one.penalties == report.penalties.count(foul => foul.offender == one.berth)
    and any standing in report.order {
      standing.boat == one.berth and standing.place == one.place and standing.outcome == one.outcome
    }
}

// A finisher scores its place, and any other boat one more than the size of the largest group.
spec fn has_its_points(one: RaceResult, groups: [List<Size>]) -> Bool {
  if one.outcome is :finished(_) { return one.points == one.place }
  groups.all(group => group.size < one.points) and groups.any(group => group.size + 1 == one.points)
}

// Returns the table's rows, from first to last. The seed is the draw's.
pub fn contest(programs: [Program], stages: [Stage], discards: Size, seed: u64) -> List<Row>
    fails BadContest {
  claim fails == is_refused(stages, discards)
  claim if stages.find_where(stage => stage.limit == 0) is some(first) { fails :zero_limit(first) }
  claim if succeeds {
    has_a_row_for_each(result, programs.size) and is_in_rank_order(result)
  }

  claim if succeeds {
    every row in result {
      row.results.size == race_count(stages) and row.is_scored_from(row.results, discards)
    }
  }

  claim if succeeds {
    every row in result {
      every number, one in row.results {
        every at, stage in stages {
          if is_in_stage(stages, at, number) {
            is_true_to_its_group(
              one,
              row.entry,
              programs,
              stage,
              number,
              stage.groups(programs.size, number, seed),
            )
          }
        }
      }
    }
  }

  check_limits(stages)

  // Races count from 0, so one is left if there's a race with this number.
  if discards > 0 and stage_of(stages, discards) is none { fail :too_many_discards }
  if programs.is_empty() { return [] }

  races = parallel.filled_by(stages.sum(stage => stage.races), number => {
    at = stage_of(stages, number) else panic("each race is in a stage")
    sail_race(programs, stages[at], number, seed)
  })

  rank_entries(List.filled_by(programs.size, entry => races.map(one => one[entry])), discards)
}

// Returns each entry's result in one race, in the order of entry.
fn sail_race(programs: [Program], stage: Stage, number: Size, seed: u64) -> List<RaceResult> {
  require stage.limit != 0
  spec drawn = stage.groups(programs.size, number, seed)
  claim result.size == programs.size
  claim every entry, one in result {
    is_true_to_its_group(one, entry, programs, stage, number, drawn)
  }

  claim finishers_score_best(result)
  claim never panics
  claim terminates

  groups = stage.groups(programs.size, number, seed)
  var results = List<RaceResult?>.filled(programs.size, none)
  for group, entries in groups {
    invariant every entry, found in results {
      if found is some(one) {
        is_true_to_its_group(one, entry, programs, stage, number, groups)
          and is_placed_in(one, groups)
      }
    }

    invariant every earlier in groups[..group] {
      every entry in earlier { results[entry] is not none }
    }

    sailed = sail_group(programs, stage, number, groups, group)
    for at, one in sailed {
      invariant every done in sailed[..at] { results[entries[done.berth]] is not none }

      results[entries[one.berth]] = one
    }
  }

  results.map(one => one else panic("each entry is in a group"))
}

// Failing to finish never pays, whichever groups two boats are in.
spec fn finishers_score_best(results: [RaceResult]) -> Bool {
  every ours in results {
    every theirs in results {
      if ours.outcome is :finished(_) and theirs.outcome is :unfinished(_) {
        ours.points < theirs.points
      }
    }
  }
}

// Its place is within its group, and it has the points for it.
spec fn is_placed_in(one: RaceResult, groups: [List<Size>]) -> Bool {
  one.group < groups.size and one.place <= groups[one.group].size and has_its_points(one, groups)
}

// Returns one group's results, in its finishing order.
fn sail_group(
  programs: [Program],
  stage: Stage,
  number: Size,
  groups: [List<Size>],
  group: Size,
) -> List<RaceResult> {
  proved require group < groups.size and are_even(groups) and stage.fits(groups[group].size)
  proved require every entry in groups[group] { entry < programs.size }
  claim every berth in 0..groups[group].size {
    any one in result { one.berth == berth }
  }

  claim every one in result {
    one.berth < groups[group].size
      and is_placed_in(one, groups)
      and is_true_to_its_group(one, groups[group][one.berth], programs, stage, number, groups)
  }

  claim never panics
  claim terminates

  report = group_report(programs, stage, number, groups[group]) else panic("each group fits")
  proof pigeonhole_in_range(report.order, standing => standing.boat, 0, groups[group].size)

  (largest, fouls) = (groups[0].size, penalty_counts(report.penalties, groups[group].size))
  report.order.map(standing => RaceResult {
    group,
    berth: standing.boat,
    place: standing.place,
    outcome: standing.outcome,
    penalties: fouls[standing.boat],
    points: if standing.outcome is :finished(_) { standing.place } else { largest + 1 },
  })
}

// Sails some entries as a race by themselves. Returns none if they don't fit on the line.
fn group_report(programs: [Program], stage: Stage, number: Size, entries: [Size]) -> Report? {
  require every entry in entries { entry < programs.size }
  claim (result is none) == is_crowded(stage.course, entries.size)
  claim if result is some(report) {
    report.is_scored_fairly(entries.size, stage.settings.penalty)
      and are_within_fleet(report.penalties, entries.size)
  }

  // The contest's claims call this function, so this is what ties them to `race`.
  claim if result is some(report) {
    weather = Weather { ..stage.weather, seed: stage.weather.seed +% u64(number) }
    alone = race(stage.course, weather, entries.map(entry => programs[entry]), stage.settings)
    report.order == alone.order and report.penalties == alone.penalties
  }

  claim never panics
  claim terminates

  gusts = weather_of_race(stage.weather, number)
  fleet = entries.map(entry => programs[entry])
  whole_race(stage.course, gusts, fleet, SailingSettings(stage.settings)) catch _ { return none }
}
