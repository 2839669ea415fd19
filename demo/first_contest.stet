// README.md's example. A test checks that the two are the same.

import regatta { Course, Line, Point, Program, RaceResult, Stage, Weather }

// Each of these sets its sail, and steers for the finish.
fn runner(winch: Int, gain: Int) -> Program {
  source = """
    load {winch}
    store winch
    load [buoy_bearing]
    scale {gain}
    store rudder
    wait
    """

  Program(regatta.assemble(source))
}

// A dropped score is in brackets.
fn score(race: RaceResult) -> Text {
  if race.is_dropped { "({race.points})" } else { "{race.points}" }
}

fn main() {
  names = ["Heron", "Moorhen", "Teal", "Driftwood"]
  programs = [runner(255, 64), runner(200, 64), runner(255, 4), Program([])]

  // A run of 40 m with no buoys, in millimeters east and north of the pond's southwest corner.
  far_corner = Point { x: 60_000, y: 60_000 }
  start = Line { from: Point { x: 20_000, y: 50_000 }, to: Point { x: 40_000, y: 50_000 } }
  finish = Line { from: Point { x: 20_000, y: 10_000 }, to: Point { x: 40_000, y: 10_000 } }
  course = Course(far_corner, start, [], finish)

  // Four races in pairs, and then four with everyone, in a stronger wind.
  stages = [
    Stage { course, weather: Weather {}, races: 4, limit: 2 },
    Stage { course, weather: Weather { speed: 6000, seed: 100 }, races: 4 },
  ]

  for row in regatta.contest(programs, stages, discards: 1, seed: 7) {
    scores = row.results.map(score).join(" ")
    Console.print("{row.rank}. {names[row.entry]} has {row.net_points} points: {scores}")
  }
}
