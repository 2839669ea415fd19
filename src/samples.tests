// Courses for the tests, laid out in meters, and programs.

import random
import ./boat { Side }
import ./controller { Program }
import ./course { Buoy, Course, Line }
import ./geometry { Point }

pub fn at(x: Int, y: Int) -> Point { Point { x: x * 1000, y: y * 1000 } }

pub fn buoy(x: Int, y: Int, side: Side = :port) -> Buoy { Buoy { position: at(x, y), side } }

// A course on a pond 100 m square, which starts and finishes on the same line.
pub fn course_around(buoys: [Buoy]) -> Course {
  line = Line { from: at(45, 30), to: at(75, 30) }
  Course(at(100, 100), line, buoys, line)
}

pub fn triangle() -> Course { course_around([buoy(60, 80), buoy(25, 50), buoy(60, 15)]) }

pub fn two_laps() -> Course {
  course_around([buoy(60, 80), buoy(60, 15), buoy(60, 80), buoy(60, 15)])
}

// Random bytes seldom use the same address twice, or give an order. These programs keep to a few
// addresses, so that most of what they do shows at the helm.
pub fn any_program(edit rng: random.Rng) -> Program {
  size = rng.choice([1, 3, 8, 20, 20, 60, 256]) else panic("it isn't empty")
  if rng.chance(0.1) { return Program(rng.bytes(2 * size)) }

  // Each program does without some of the instructions that make the rest hard to follow.
  (waits, computes) = (rng.chance(0.6), rng.chance(0.4))
  var bytes = List<u8>()
  for _ in 0..size {
    address: u8 = [0, 0, 1, 1, 2, u8(rng.between(0xf0, 0xfb)), 0xf0, 0xfe, 0xff][rng.below(9)]
    (number, target) = (u8([rng.below(256), rng.below(20), 0][rng.below(3)]), u8(rng.below(size)))
    instruction: [u8; 2] = match rng.below(20) {
      0 if waits => [0x00, 0]
      1 if computes => [[0x12, 0x03, 0x13, u8(0x1c + rng.below(4))][rng.below(4)], address]
      2 | 3 => [u8(0x0c + rng.below(4)), target]
      4 => [0x01, number]
      5..=7 => [0x11, address]
      8..=11 => [0x02, address]
      12..=15 => [u8(0x14 + rng.below(8)), address]
      else => [u8(0x04 + rng.below(8)), number]
    }

    bytes.extend(instruction)
  }

  Program(bytes)
}

pub fn any_cycles(edit rng: random.Rng) -> u16 {
  u16([rng.below(4), rng.below(20), 64, rng.below(300)][rng.below(4)])
}
