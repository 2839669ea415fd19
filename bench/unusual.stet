// Loads that are unlike usual.stet's, to see that tuning for it hasn't slowed them. The answers go
// to standard output, and the times go to the log.

import random
import regatta { Course, Line, Point, Program, Settings, Weather }
import ./entries

fn random_fleet(boats: Size, never_waits: Bool) -> List<Program> {
  var rng = random.new(1)

  // Setting bit 2 of each opcode rules out `wait`.
  List.filled_by(boats, _ => {
    Program(rng.bytes(512).map(byte => if never_waits { byte | 4 } else { byte }))
  })
}

fn open_water() -> Course {
  start = Line { from: Point { x: 0, y: 900_000 }, to: Point { x: 5_000_000, y: 900_000 } }
  finish = Line { from: Point { x: 0, y: 0 }, to: Point { x: 5_000_000, y: 0 } }
  Course(Point { x: 10_000_000, y: 10_000_000 }, start, [], finish)
}

fn time_races(name: Str, course: Course, fleet: [Program], races: Size, settings: Settings) {
  start = Clock.monotonic()
  var sum = 0
  for seed in 0..races {
    report = regatta.race(course, Weather { seed: u64(seed) }, fleet, settings)
    sum += report.penalties.size + report.tracks.sum(track => track[track.size - 1].position.x)
  }

  Console.print("{name}: {sum}")
  Log.line("{(Clock.monotonic() - start).ms()} ms for {name}")
}

fn time_series(name: Str, course: Course, fleet: [Program], races: Size, settings: Settings) {
  start = Clock.monotonic()
  Console.print("{name}: {regatta.series(course, Weather {}, fleet, races, settings)}")
  Log.line("{(Clock.monotonic() - start).ms()} ms for {name}")
}

fn main() {
  (pond, fleet, usual) = (entries.course(3), entries.fleet(), Settings {})
  (second, minute) = (Settings { time_limit: 1s }, Settings { time_limit: 1m })
  most_cycles = Settings { cycles_per_tick: 65_535, time_limit: 10s }
  time_races("one boat for a second", pond, fleet[..1], 20_000, second)
  time_races("twelve boats for a second", pond, fleet, 2000, second)
  time_races("one boat", pond, fleet[..1], 200, usual)
  time_races("two boats", pond, fleet[..2], 200, usual)
  time_races("random bytes", pond, random_fleet(12, false), 20, usual)
  time_races("the most cycles", pond, random_fleet(12, true), 1, most_cycles)
  time_races("2,000 boats", open_water(), random_fleet(2000, false), 1, Settings { time_limit: 5s })
  time_series("a series of four", pond, fleet, 4, usual)
  time_series("a series of seconds", pond, fleet, 20_000, second)
  time_series("a series for one boat", pond, fleet[..1], 1200, usual)
  time_series("a series of random bytes", pond, random_fleet(12, false), 256, usual)
  time_series("a series with the most cycles", pond, random_fleet(12, true), 32, most_cycles)
  time_series("a series for 100 boats", open_water(), random_fleet(100, true), 64, minute)
}
