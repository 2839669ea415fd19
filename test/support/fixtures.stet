// A course and a fleet that several tests and scripts use.

import regatta { Course, Line, Point, Program }
import ../../demo/club

// A run of 30 m from a full start line, on which the boats close in on each other.
pub fn crowded_run(boats: Size) -> Course {
  width = 2000 * boats
  start = Line { from: Point { x: 0, y: 40_000 }, to: Point { x: width, y: 40_000 } }
  finish = Line { from: Point { x: 0, y: 10_000 }, to: Point { x: width, y: 10_000 } }
  Course(Point { x: width, y: 50_000 }, start, [], finish)
}

// The club's six boats, with the three that have each program together.
pub fn coots_then_grebes() -> List<Program> {
  entered = club.fleet()
  [0, 2, 4, 1, 3, 5].map(entry => entered[entry])
}
