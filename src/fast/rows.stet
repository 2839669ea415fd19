// The fast twin of geometry.stet, for many boats at once. A row is an array that's kept in vector
// registers, and has a number in each lane.
//
// Most functions here are for one lane, and have no branches or loads that would keep a loop over a
// row from being vectorized. They give exactly the answers that geometry.stet does.

import ../geometry {
  arctangents, diagonal_reach, half_turn, max_coordinate, quarter_turn, sines, tangent_steps, unit,
  unit_bits,
}
import ../plain/boat { a_length_is_bounded }

// One register holds this many.
pub const lanes = 16

// A series uses rows of two registers, since the processor can work on one while the other waits.
pub const heat_size = 2 * lanes

pub type Lane = Int where 0 <= it < heat_size

// A set of lanes, with a bit for each.
pub type Lanes = u32

pub inline fn only(lane: Lane) -> Lanes { u32(1) << lane }
pub inline fn is_among(lane: Lane, set: Lanes) -> Bool { (set >> lane) & 1 != 0 }

pub fn first_lanes(count: Size) -> Lanes {
  require count <= heat_size
  claim are_first(result, count) and result.bit_width() == count

  u32((1 << count) - 1)
}

pub spec fn are_first(set: Lanes, count: Int) -> Bool {
  every lane: Lane { is_among(lane, set) == (lane < count) }
}

pub inline fn lanes_where<n>(is_in: pure fn(Lane) -> Bool) -> Lanes {
  var set: Lanes = 0
  for k in 0..n {
    invariant every lane: Lane { is_among(lane, set) == (lane < k and is_in(lane)) }

    set |= if is_in(k) { only(k) } else { 0 }
  }

  set
}

// The lane is an Int so that the closure's invariants can name it. After the last one, it's 32.
pub inline fn for_each_lane(set: Lanes, f: fn(Int)) {
  var left = set
  while left != 0 {
    invariant every k: Lane {
      is_among(k, left) == (k >= left.trailing_zeros() and is_among(k, set))
    }

    f(left.trailing_zeros())
    left &= left - 1
  }
}

pub type Millimeters = i32 where 0 <= it <= max_coordinate
pub type Heading = i32 where 0 <= it <= 0xffff
pub type Short = i32 where -32_500 <= it <= 32_500
pub type Fraction = i32 where -unit <= it <= unit

pub inline fn heading_of(angle: i32) -> Heading { angle & 0xffff }

// Two Shorts in one lane, with x in the high half, so that a dot product is one instruction.
pub type Pair = i32 where it >= -32_500 * 0x1_0000

pub inline fn pair(x: Short, y: Short) -> Pair { x * 0x1_0000 + (y & 0xffff) }
pub inline fn x_of(both: Pair) -> i32 { both >> 16 }
pub inline fn y_of(both: Pair) -> i32 { i16.wrap(both) }
pub inline fn dot(a: Pair, b: Pair) -> i32 { y_of(a) * y_of(b) + x_of(a) * x_of(b) }

// Nothing that's more than 32 m away has any effect on a boat, so such offsets are all alike.
pub inline fn nearby(distance: i32) -> Short { distance.clamp(-32_500, 32_500) }

// Returns a row of offsets that are held to what's nearby.
pub inline fn offsets_of<n>(offset: fn(Lane) -> (i32, i32)) -> [Pair; n] {
  // One instruction narrows two rows to an i16's range, so that's done first.
  var halves = [i16(0); 2 * n], offsets: [Pair; n] = [0; n]
  for k in 0..n {
    (x, y) = offset(k)
    halves[2 * k] = i16(y.clamp(-0x8000, 0x7fff))
    halves[2 * k + 1] = i16(x.clamp(-0x8000, 0x7fff))
  }

  for k in 0..2 * n { halves[k] = max(halves[k], -32_500) }
  for k in 0..n {
    offsets[k] = (i32(halves[2 * k + 1]) << 16) | i32(u16.wrap(halves[2 * k]))
  }

  offsets
}

// A table of 128 words. Shuffling its eight rows is several times faster than loading from memory.
pub type Words = [[i32; lanes]; 8]

pub fn words_of(word: fn(Int) -> Int) -> Words {
  var table: Words = [[0; lanes]; 8]
  for at in 0..128 { table[at / lanes][at % lanes] = i32(word(at)) }
  table
}

// The index's bits above the seventh are ignored.
pub inline fn word_at(table: Words, index: i32) -> i32 {
  at = index & 15
  is_odd = index & 16 != 0
  first = choose(is_odd, table[1][at], table[0][at])
  second = choose(is_odd, table[3][at], table[2][at])
  third = choose(is_odd, table[5][at], table[4][at])
  fourth = choose(is_odd, table[7][at], table[6][at])
  is_later = index & 32 != 0
  choose(index & 64 != 0, choose(is_later, fourth, third), choose(is_later, second, first))
}

// Unlike an `if`, this works out both values.
pub inline fn choose(condition: Bool, if_true: i32, if_false: i32) -> i32 {
  if condition { if_true } else { if_false }
}

// Drops the fraction. The bounds only say that 32 bits will do, and are far outside every caller's
// range, so a number that's out of that range still fails the caller's own check.
pub inline fn truncated(number: F32) -> i32 {
  claim -1 << 20 <= result <= 1 << 20

  i32(number.to_int_clamped(-1 << 20, 1 << 20))
}

// The entries of these tables all have 14 bits.
pub inline fn half_of(word: i32, is_high: Bool) -> i32 {
  claim 0 <= result < unit

  choose(is_high, word >> 16, word) & (unit - 1)
}

pub data Direction { x: Fraction, y: Fraction }

// Each word has a sine, and how far the cosine is below 1.
const octant: Words = words_of(step => ((unit - Int(sines[256 - step])) << 16) + sines[step])
const diagonal = i32(sines[128])

// Returns the direction that's this many of the sine table's steps east of north, up to 128.
inline fn near_north(step: i32) -> Direction {
  claim result.x >= 0 and result.y >= 0 and result.x + result.y <= diagonal_reach

  word = choose(step == 128, (unit - diagonal) * 0x1_0000 + diagonal, word_at(octant, step))
  Direction { x: half_of(word, false), y: unit - half_of(word, true) }
}

// Turns a step within a quadrant into the steps from the nearer axis.
inline fn folded(step: i32) -> i32 { 128 - magnitude(step - 128) }

pub inline fn direction_of(heading: Heading) -> Direction {
  step = (heading + 32) >> 6
  Direction { x: across, y: along } = near_north(folded(step & 255))
  is_east_west = (step + 128) & 256 != 0
  (x, y) = (if is_east_west { along } else { across }, if is_east_west { across } else { along })
  Direction {
    x: if step & 512 != 0 { -x } else { x },
    y: if (step + 256) & 512 != 0 { -y } else { y },
  }
}

const low_arctangents: Words = words_of(at => (Int(arctangents[at + 128]) << 16) + arctangents[at])

const high_arctangents: Words =
  words_of(at => (Int(arctangents[at + 384]) << 16) + arctangents[at + 256])

// A vector's `bearing`, and its `length_along` that.
pub data Survey { bearing: Heading, length: i32 where 0 <= it <= 0x1_0000 }

pub inline fn survey_near(x: Short, y: Short) -> Survey {
  claim result.length * unit <= max(Int(x).abs(), Int(y).abs()) * diagonal_reach

  // A quotient that isn't whole is at least 2^-15 from being so, and an F32 is twice that exact.
  (small, large) = (min(magnitude(x), magnitude(y)), max(magnitude(x), magnitude(y)))
  tangent = F32(small * tangent_steps) / F32(max(large, 1))
  survey(x, y, truncated(tangent))
}

// A length of more than 32 m is only known to be more than 32 m.
pub inline fn survey_far(x: i32, y: i32) -> Survey {
  require -max_coordinate <= x <= max_coordinate, -max_coordinate <= y <= max_coordinate

  (small, large) = (min(magnitude(x), magnitude(y)), max(magnitude(x), magnitude(y)))
  tangent = F64(small) * F64(tangent_steps) / F64(max(large, 1))
  survey(x, y, truncated(F32(tangent.trunc())))
}

pub inline fn magnitude(n: i32) -> i32 {
  require n > i32.min_value()

  i32(n.abs())
}

inline fn survey(x: i32, y: i32, tangent: i32) -> Survey {
  word = choose(
    tangent & 256 != 0,
    word_at(high_arctangents, tangent),
    word_at(low_arctangents, tangent),
  )
  from_axis = half_of(choose(tangent == tangent_steps, quarter_turn / 2, word), tangent & 128 != 0)

  (east, north) = (magnitude(x), magnitude(y))
  in_quadrant = if east <= north { from_axis } else { quarter_turn - from_axis }
  in_half = if y >= 0 { in_quadrant } else { i32(half_turn) - in_quadrant }
  bearing = heading_of(if x >= 0 { in_half } else { -in_half })

  // The length is the same in any octant, as long as the sine table's step is rounded the same way.
  rounded_step = (in_quadrant + if (x ^ y) < 0 { 31 } else { 32 }) >> 6
  along = near_north(folded(rounded_step))
  (small, large) = (nearby(min(east, north)), nearby(max(east, north)))
  proof a_length_is_bounded(small, large, along.x, along.y, large)
  Survey { bearing, length: (small * along.x + large * along.y) >> unit_bits }
}
