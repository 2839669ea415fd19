import random
import ./course { Course, Line }
import ./geometry { Point }
import ./plain/race as plain
import ./samples { any_race, at, triangle }
import ./settings { Settings }
import ./stages { groups }

fn brief(races: Size, limit: Size? = none) -> Stage {
  settings = Settings { time_limit: 1s }
  Stage { course: triangle(), weather: Weather {}, settings, races, limit }
}

fn idlers(count: Size) -> List<Program> { List.filled(count, Program([])) }

test "a limit of 0 is refused first, and then discards that leave no race" {
  programs = idlers(each(0, 6))
  limited = [brief(2), brief(2, 0), brief(2, 0)]
  expect contest(programs, limited, each(0, 6), 0) fails :zero_limit(1)
  expect contest(programs, [brief(0, 0)], 0, 0) fails :zero_limit(0)

  stages = List.filled(3, brief(2))
  expect contest(programs, stages, each(6, 7), 0) fails :too_many_discards
  expect contest(programs, [], 1, 0) fails :too_many_discards
  expect contest(programs, stages, 5, 0).size == programs.size
}

test "no races give everyone rank 1 and no points" {
  rows = contest(idlers(6), List.filled(each(0, 2), brief(0)), 0, 0)
  expect rows.map(row => Int(row.entry)) == [0, 1, 2, 3, 4, 5]
  expect rows.all(row => (row.rank, row.net_points, row.total_points) == (1, 0, 0))
  expect rows.all(row => row.results.is_empty())
}

test "no programs give an empty table, however many races there are" {
  expect contest([], List.filled(200, brief(1 << 56)), each(0, 1 << 56), 0) == []
}

test "a start line that's too short for two has each entry in a group of its own" {
  start = Line { from: at(50, 80), to: Point { x: 51_999, y: 80_000 } }
  course = Course(at(100, 100), start, [], triangle().finish)
  rows = contest(idlers(3), [Stage { ..brief(1), course }], 0, 0)
  expect rows.map(row => (Int(row.results[0].group), Int(row.results[0].berth), row.net_points))
    == [(0, 0, 2), (1, 0, 2), (2, 0, 2)]
}

test "each result is what its group gives in a plain race" (seed: u32) {
  var rng = random.new(seed), stages = List<Stage>()
  programs = any_race(edit rng, rng.between(1, 12), 0).programs
  for _ in 0..rng.between(1, 3) {
    ticks = rng.below(120)
    sample = any_race(edit rng, rng.below(8), ticks)
    stages.push(Stage {
      course: sample.course,
      weather: sample.weather,
      settings: sample.settings,
      races: rng.below(4),
      limit: if rng.chance(0.5) { Size(rng.between(1, 8)) } else { none },
    })
  }

  draw = rng.next()
  rows = contest(programs, stages, 0, draw).sorted_by(row => row.entry)
  for number, stage in stages.flat_map(stage => List.filled(stage.races, stage)) {
    drawn = groups(programs.size, stages, number, draw)
    gusts = Weather { ..stage.weather, seed: stage.weather.seed +% u64(number) }
    largest = drawn.map(entries => entries.size).max() else panic("there's an entry")
    for group, entries in drawn {
      fleet = entries.map(entry => programs[entry])
      report = plain.race(stage.course, gusts, fleet, SailingSettings(stage.settings))
      for standing in report.order {
        expect rows[entries[standing.boat]].results[number] == RaceResult {
          group,
          berth: standing.boat,
          place: standing.place,
          outcome: standing.outcome,
          penalties: report.penalties.count(foul => foul.offender == standing.boat),
          points: if standing.outcome is :unfinished(_) { largest + 1 } else { standing.place },
        }
      }
    }
  }

  expect rows.all(row => row.results.size == stages.sum(stage => stage.races))
}
