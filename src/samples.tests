// Courses for the tests, laid out in meters.

import ./boat { Side }
import ./course { Buoy, Course, Line }
import ./geometry { Point }

pub fn at(x: Int, y: Int) -> Point { Point { x: x * 1000, y: y * 1000 } }

pub fn buoy(x: Int, y: Int, side: Side = :port) -> Buoy { Buoy { position: at(x, y), side } }

// A course on a pond 100 m square, which starts and finishes on the same line.
pub fn course_around(buoys: [Buoy]) -> Course {
  line = Line { from: at(45, 30), to: at(75, 30) }
  Course(at(100, 100), line, buoys, line)
}

pub fn triangle() -> Course { course_around([buoy(60, 80), buoy(25, 50), buoy(60, 15)]) }

pub fn two_laps() -> Course {
  course_around([buoy(60, 80), buoy(60, 15), buoy(60, 80), buoy(60, 15)])
}
