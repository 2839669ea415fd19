// Points, vectors and angles in fixed point. East is +x and north is +y.
//
// Floats appear only where a table is filled at build time, so a race is all integer arithmetic.

import math { tau }

// The fixed-point number 1, which is also the length of a direction.
pub const unit_bits = 14
pub const unit = 1 << unit_bits

// Ten kilometers, which keeps the product of any two distances well inside an Int.
pub const max_coordinate = 10_000_000

// Millimeters from the pond's southwest corner.
pub type Coordinate = Int where 0 <= it <= max_coordinate

// A compass angle, clockwise from north. A full turn is 65,536, so sums are meant to wrap.
pub type Angle = u16

pub const quarter_turn: Angle = 0x4000
pub const half_turn: Angle = 0x8000

pub data Point { x: Coordinate, y: Coordinate }
pub data Vector { x: Int, y: Int }

pub fn degrees(count: Int) -> Angle { u16.wrap(count.floor_mod(360) * 0x1_0000 / 360) }

// Returns the shorter turn from one angle to another, which is positive if it's clockwise.
pub fn turn_between(from: Angle, to: Angle) -> i16 { i16.wrap(to -% from) }

internal fn Point.to(self, other: Point) -> Vector { Vector { x: other.x - @x, y: other.y - @y } }

internal fn Point.is_within(self, distance: Int, other: Point) -> Bool {
  @to(other).length_squared() <= distance * distance
}

pub fn Vector.plus(self, other: Vector) -> Vector { Vector { x: @x + other.x, y: @y + other.y } }
pub fn Vector.minus(self, other: Vector) -> Vector { Vector { x: @x - other.x, y: @y - other.y } }
pub fn Vector.dot(self, other: Vector) -> Int { @x * other.x + @y * other.y }

// This is positive if the other vector points to the left of this one.
pub fn Vector.cross(self, other: Vector) -> Int { @x * other.y - @y * other.x }

// Multiplies by a fixed-point factor. It rounds toward zero, so that no direction is favored.
pub fn Vector.scaled(self, factor: Int) -> Vector {
  Vector { x: @x * factor / unit, y: @y * factor / unit }
}

pub fn Vector.length_squared(self) -> Int { @dot(self) }

const sine_steps = 1024

pub const sines: List<i16> = List.filled_by(sine_steps, step => {
  i16(rounded((F64(step) * tau / F64(sine_steps)).sin() * F64(unit)))
})

// The angles whose tangents run evenly from 0 to 1.
pub const tangent_steps = 512

pub const arctangents: List<Angle> = List.filled_by(tangent_steps + 1, step => {
  u16(rounded(F64(step).atan2(F64(tangent_steps)) / tau * 65536.0))
})

// Turns a float into a table's entry.
pub fn rounded(number: F64) -> Int { number.round().to_int() else panic("a table isn't finite") }

pub fn sine(angle: Angle) -> i16 {
  claim -unit <= result <= unit
  claim (if angle <= half_turn { result >= 0 })
    and (if angle >= half_turn or angle == 0 { result <= 0 })

  sines[(angle +% 32) >> 6]
}

// The parts of a direction add up to no more than this, which is a little over the root of 2.
pub const diagonal_reach = 23_200

// Returns the vector of length `unit` that points along the angle.
pub fn direction(angle: Angle) -> Vector {
  claim result.x.abs() + result.y.abs() <= diagonal_reach

  Vector { x: sine(angle), y: sine(angle +% quarter_turn) }
}

// Returns the angle along which the vector points. The zero vector points north.
pub fn Vector.bearing(self) -> Angle {
  claim @x * direction(result).x >= 0 and @y * direction(result).y >= 0

  east = @x.abs()
  north = @y.abs()
  if east == 0 and north == 0 { return 0 }

  from_axis = arctangents[min(east, north) * tangent_steps / max(east, north)]
  in_quadrant = if east <= north { from_axis } else { quarter_turn -% from_axis }
  in_half = if @y >= 0 { in_quadrant } else { half_turn -% in_quadrant }
  if @x >= 0 { in_half } else { 0 -% in_half }
}

// Returns the vector's length to about one part in 10,000, given its bearing. That's much
// cheaper than a square root.
pub fn Vector.length_along(self, bearing: Angle) -> Int { @dot(direction(bearing)) / unit }
