// Courses for the tests, laid out in meters, and programs, and the inputs of whole races.

import random
import ./assembler { assemble }
import ./course { Buoy, Course, Line }
import ./geometry { Point, rounded }
import ./plain/boat { Side }
import ./plain/wind { Weather }
import ./program { Program }
import ./settings { Settings }

pub fn at(x: Int, y: Int) -> Point { Point { x: x * 1000, y: y * 1000 } }

pub fn buoy(x: Int, y: Int, side: Side = :port) -> Buoy { Buoy { position: at(x, y), side } }

// A course on a pond 100 m square, which starts and finishes on the same line.
pub fn course_around(buoys: [Buoy]) -> Course {
  line = Line { from: at(45, 30), to: at(75, 30) }
  Course(at(100, 100), line, buoys, line)
}

pub fn triangle() -> Course { course_around([buoy(60, 80), buoy(25, 50), buoy(60, 15)]) }

pub fn two_laps() -> Course {
  course_around([buoy(60, 80), buoy(60, 15), buoy(60, 80), buoy(60, 15)])
}

// The point that's this many meters from the middle of a pond 4 km square, on a bearing in degrees.
fn from_middle(bearing: F64, meters: Int) -> Point {
  (angle, distance) = (bearing.to_radians(), F64(1000 * meters))
  Point {
    x: 2_000_000 + rounded(distance * angle.sin()),
    y: 2_000_000 + rounded(distance * angle.cos()),
  }
}

// One long leg on a bearing, for up to `boats`. Its start line runs along `line_bearing`.
pub fn straight_course(bearing: F64, line_bearing: F64, boats: Size) -> Course {
  start = Line {
    from: from_middle(line_bearing, boats + 1),
    to: from_middle(line_bearing, -boats - 1),
  }

  finish = Line { from: from_middle(bearing - 1.0, 1500), to: from_middle(bearing + 1.0, 1500) }
  Course(at(4000, 4000), start, [], finish)
}

// Random bytes seldom use the same address twice, or give an order. These programs keep to a few
// addresses, so that most of what they do shows at the helm.
pub fn any_program(edit rng: random.Rng) -> Program {
  size = rng.choice([1, 3, 8, 20, 20, 60, 256]) else panic("it isn't empty")
  if rng.chance(0.1) { return Program(rng.bytes(2 * size)) }

  // Each program does without some of the instructions that make the rest hard to follow.
  (waits, computes) = (rng.chance(0.6), rng.chance(0.4))
  var bytes = List<u8>()
  for _ in 0..size {
    address: u8 = [0, 0, 1, 1, 2, u8(rng.between(0xf0, 0xfb)), 0xf0, 0xfe, 0xff][rng.below(9)]
    (number, target) = (u8([rng.below(256), rng.below(20), 0][rng.below(3)]), u8(rng.below(size)))
    instruction: [u8; 2] = match rng.below(20) {
      0 if waits => [0x00, 0]
      1 if computes => [[0x12, 0x03, 0x13, u8(0x1c + rng.below(4))][rng.below(4)], address]
      2 | 3 => [u8(0x0c + rng.below(4)), target]
      4 => [0x01, number]
      5..=7 => [0x11, address]
      8..=11 => [0x02, address]
      12..=15 => [u8(0x14 + rng.below(8)), address]
      else => [u8(0x04 + rng.below(8)), number]
    }

    bytes.extend(instruction)
  }

  Program(bytes)
}

// It lets the sail out, and holds the rudder in one place.
pub fn helmsman(rudder: Int) -> Program {
  Program(assemble("load 255\nstore winch\nload {rudder}\nstore rudder\nwait"))
}

pub fn any_cycles(edit rng: random.Rng) -> u16 {
  if rng.chance(0.1) { return u16(rng.between(300, 600)) }
  u16([rng.below(4), rng.below(20), 64, rng.below(300)][rng.below(4)])
}

const coot: Str = embed "../demo/skippers/coot.asm"
const grebe: Str = embed "../demo/skippers/grebe.asm"

// It holds its heading for a while, steers for a while, and then holds its new one.
fn any_swerver(edit rng: random.Rng) -> Program {
  rudder = [0, rng.between(-2, 2), rng.between(-20, 20), rng.between(-127, 127)][rng.below(4)]
  source = """
    load 255
    store winch
    load [clock]
    sub {rng.below(30)}
    jump_minus hold
    sub {rng.below(60)}
    jump_plus hold
    load {rudder}
    jump steer
    hold: load 0
    steer: store rudder
    wait
    """

  Program(assemble(source))
}

pub data RaceInputs {
  course: Course,
  weather: Weather,
  programs: List<Program>,
  settings: Settings,
}

// A course so small that within seconds the boats are rounding, fouling, scraping and finishing. It
// may be in the far corner of the largest pond.
pub fn any_race(edit rng: random.Rng, boats: Size, ticks: Int) -> RaceInputs {
  side = 2 * max(boats, 5)
  corner = [0, 10_000 - side][rng.below(2)]
  start = Line { from: at(corner, corner + 5), to: at(corner + side, corner + 5) }
  finish = Line { from: at(corner, corner + 3), to: at(corner + side, corner + 3) }
  (near, far) =
    (buoy(corner + side / 2, corner + 7), buoy(corner + side / 2, corner + 1, :starboard))
  layouts: List<List<Buoy>> = [[], [], [near], [near, far, near]]
  course = Course(at(corner + side, corner + side), start, layouts[rng.below(4)], finish)

  skippers = [coot, grebe, grebe.replace("  wait", "")].map(source => Program(assemble(source)))
  var programs = List<Program>()
  for _ in 0..boats {
    programs.push(if rng.chance(0.3) { any_program(edit rng) } else { skippers[rng.below(3)] })
  }

  weather = Weather {
    from: u16([0, 0x4000, rng.below(0x1_0000)][rng.below(3)]),
    speed: [0, 3000, 10_000, 10_000, rng.below(10_001)][rng.below(5)],
    gusts: u8([0, 1, 12, 17][rng.below(4)]),
    seed: [rng.next(), u64.max_value() - 3][rng.below(2)],
  }

  cycles_per_tick = if rng.chance(0.7) { 64 } else { any_cycles(edit rng) }
  penalty = [0s, 10s, 1ms * rng.below(1000), 1h][rng.below(4)]
  settings = Settings { cycles_per_tick, time_limit: 100ms * ticks, penalty }
  RaceInputs { course, weather, programs, settings }
}

// A fleet that starts with the wind almost dead astern or dead ahead, in any strength but with no
// gusts. The boats may be side by side, or in each other's shadows.
pub fn any_straight_start(edit rng: random.Rng, boats: Size, ticks: Int) -> RaceInputs {
  from = u16(rng.below(0x1_0000))
  upwind = F64(from) * 360.0 / 65_536.0
  bearing = upwind + [0.0, 180.0, 180.0][rng.below(3)] + (rng.float() - 0.5) * F64(rng.below(3))
  course = straight_course(bearing, upwind + [0.0, 20.0, 90.0][rng.below(3)], boats)
  speed = [rng.between(2, 300), rng.between(300, 10_000), 10_000][rng.below(3)]
  programs = List.filled_by(boats, _ => any_swerver(edit rng))
  settings = Settings { time_limit: 100ms * ticks }
  RaceInputs { course, weather: Weather { from, speed, gusts: 0 }, programs, settings }
}
