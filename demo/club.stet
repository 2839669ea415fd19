// The club's course and its entrants.

import regatta { Buoy, Course, Line, Point, Program }

const coot: Str = embed "skippers/coot.asm"
const grebe: Str = embed "skippers/grebe.asm"

pub const names: List<Text> = ["Coot 1", "Grebe 1", "Coot 2", "Grebe 2", "Coot 3", "Grebe 3"]

pub fn fleet() -> List<Program> {
  names.map(name => Program(regatta.assemble(if name.starts_with("Coot") { coot } else { grebe })))
}

fn meters(x: Int, y: Int) -> Point { Point { x: x * 1000, y: y * 1000 } }

// A triangle for a north wind, with every buoy left to port.
pub fn course() -> Course {
  line = Line { from: meters(48, 30), to: meters(72, 30) }
  buoys =
    [meters(60, 80), meters(20, 50), meters(60, 14)].map(position => Buoy { position, side: :port })
  Course(meters(110, 100), line, buoys, line)
}

// The triangle without its western buoy.
pub fn sprint() -> Course {
  triangle = course()
  buoys = [triangle.buoys[0], triangle.buoys[2]]
  Course(triangle.far_corner, triangle.start, buoys, triangle.finish)
}
