// Races at the far end of each range, with random bytes at the helm. A panic fails the script.

import random
import regatta { Buoy, Course, Line, Point, Program, Settings, Stage, Weather }

const edge = 10_000_000

fn widest_course() -> Course {
  start = Line { from: Point { x: 0, y: edge }, to: Point { x: edge, y: edge } }
  finish = Line { from: Point { x: edge, y: 0 }, to: Point { x: edge, y: edge } }
  corner = Buoy { position: Point { x: 1, y: 1 }, side: :port }
  Course(Point { x: edge, y: edge }, start, [corner], finish)
}

fn sail(name: Str, boats: Size, spins: Bool, settings: Settings) {
  var rng = random.new(1), programs = List<Program>()
  for _ in 0..boats {
    // Setting bit 2 of each opcode rules out `wait`, so that every cycle is used.
    bytes = rng.bytes(512).map(byte => if spins { byte | 4 } else { byte })
    programs.push(Program(bytes))
  }

  start = Clock.monotonic()
  report = regatta.race(widest_course(), Weather { speed: 10_000, gusts: 255 }, programs, settings)
  fixes = settings.time_limit / regatta.tick_length + 1
  if report.order.size != boats or report.tracks.any(track => track.size != fixes) {
    panic("{name}: a boat or a tick is missing")
  }

  Console.print("{name}: {Clock.monotonic() - start}")
}

// The widest line has room for 5,000, so one more entry makes two groups.
fn sail_contest() {
  settings = Settings { time_limit: 300ms }
  stages = [Stage { course: widest_course(), weather: Weather {}, settings, races: 2 }]
  rows = regatta.contest(List.filled(5001, Program([])), stages, discards: 1)
  if rows.size != 5001 or rows.any(row => row.net_points != 2502) {
    panic("a boat that doesn't finish has to score one more than the larger group's 2,501")
  }
}

fn main() {
  sail("a full start line", 5000, false, Settings { time_limit: 300ms })
  sail("the most cycles", 8, true, Settings { cycles_per_tick: 65_535, time_limit: 10s })
  sail("a long race", 2, false, Settings { time_limit: 1h })
  sail_contest()
}
