// The fast twin of plain/boat.stet: a row of boats, which sail exactly as a Boat does.
//
// Everything is kept in 32 bits. Where a Boat's product needs more, one factor is split in two.

import cpu/simd
import cpu/simd512
import ../geometry { Point, Vector, unit, unit_bits }
import ../plain/boat {
  Boat, Helm, drag_wins, drives, is_apparent, is_drag, is_drive, rudder_rate, sculling_speed,
  strongest_air, top_speed, turning_resistance, winch_rate,
}
import ../plain/wind { ticks_per_second }
import ./rows {
  Fraction, Heading, Lane, Lanes, Millimeters, Pair, direction_of, heading_of, is_among,
  lanes_where, magnitude, offsets_of, survey_near, x_of, y_of,
}

// These are in millimeters a second.
pub type Airspeed = i32 where -strongest_air <= it <= strongest_air
type Speed = i32 where 0 <= it <= top_speed
type ApparentSpeed = i32 where 0 <= it <= 37_400  // what the top speed allows

const step_per_speed = 1000 / ticks_per_second

type Step = i32 where 0 <= it <= top_speed * step_per_speed
type Micrometers = i32 where 0 <= it < 1000
type Rudder = i32 where -128 <= it <= 127
type Winch = i32 where 0 <= it <= 255
type Vane = i32 where -0x8000 <= it <= 0x7fff

// The true wind at each boat.
pub data Airs<n> { x: [Airspeed; n] = [0; n], y: [Airspeed; n] = [0; n] }

pub data Hulls<n> {
  x: [Millimeters; n] = [0; n],
  y: [Millimeters; n] = [0; n],
  fine_x: [Micrometers; n] = [0; n],  // what's left over
  fine_y: [Micrometers; n] = [0; n],
  heading: [Heading; n] = [0; n],
  step: [Step; n] = [0; n],
  rudder: [Rudder; n] = [0; n],
  winch: [Winch; n] = [0; n],
  vane: [Vane; n] = [0; n],
  apparent_speed: [ApparentSpeed; n] = [0; n],

  // These follow from the rest, and are kept since each is used several times in a tick.
  speed: [Speed; n] = [0; n],
  bow_x: [Fraction; n] = [0; n],
  bow_y: [Fraction; n] = [0; n],
}

pub spec fn Hulls.is_seaworthy(self) -> Bool {
  every k in 0..n { @speed[k] == @step[k] / 100 }
}

// They've felt the wind since they last moved.
pub spec fn Hulls.is_ready_to_sail(self) -> Bool {
  @is_seaworthy() and every k in 0..n { is_apparent(@apparent_speed[k], @speed[k]) }
}

// Puts a boat that's at rest in a lane.
pub fn Hulls.launch(edit self, lane: Lane, berth: Point, heading: u16) {
  bow = direction_of(heading)
  (@x[lane], @y[lane], @heading[lane]) = (i32(berth.x), i32(berth.y), heading)
  (@bow_x[lane], @bow_y[lane]) = (bow.x, bow.y)
}

pub inline fn Hulls.position(self, lane: Lane) -> Point {
  require lane < n
  claim never panics

  Point { x: @x[lane], y: @y[lane] }
}

pub inline fn Hulls.boat(self, lane: Lane) -> Boat {
  Boat {
    position: @position(lane),
    heading: u16(@heading[lane]),
    helm: Helm { rudder: i8(@rudder[lane]), winch: u8(@winch[lane]) },
    vane: i16(@vane[lane]),
    apparent_speed: @apparent_speed[lane],
    fine_position: Vector {
      x: Int(@x[lane]) * 1000 + @fine_x[lane],
      y: Int(@y[lane]) * 1000 + @fine_y[lane],
    },
    step: @step[lane],
  }
}

// Returns the offset from each boat to another, which is in the lane of `others` that `pick` gives.
pub inline fn Hulls.offsets(self, others: Hulls<n>, pick: pure fn(Lane) -> Lane) -> [Pair; n] {
  proved require every k in 0..n { 0 <= pick(k) < n }
  claim every k in 0..n {
    x_of(result[k]) == (others.x[pick(k)] - @x[k]).clamp(-32_500, 0x7fff)
      and y_of(result[k]) == (others.y[pick(k)] - @y[k]).clamp(-32_500, 0x7fff)
  }

  offsets_of<n>(k => (others.x[pick(k)] - @x[k], others.y[pick(k)] - @y[k]))
}

// Sets the vanes and the apparent winds from the true ones.
pub simd fn Hulls.feel(edit self, airs: Airs<n>) {
  claim if (old self).is_seaworthy() { @is_ready_to_sail() }
  claim never panics

  simd512.enable()
  var lengths = [i32(0); n]
  for k in 0..n {
    invariant every done in 0..k { is_apparent(lengths[done], @speed[done]) }

    prove (@bow_x[k] * @speed[k] / unit).abs() <= @speed[k]
      and (@bow_y[k] * @speed[k] / unit).abs() <= @speed[k]
    headwind = survey_near(
      @bow_x[k] * @speed[k] / unit - airs.x[k],
      @bow_y[k] * @speed[k] / unit - airs.y[k],
    )

    (@vane[k], lengths[k]) = (i16.wrap(headwind.bearing - @heading[k]), headwind.length)
  }

  // A guard has a loop of its own, here and below, or it keeps the rest from being vectorized.
  for k in 0..n { @apparent_speed[k] = lengths[k] }
}

type Force = i32 where -4600 <= it <= 4600

const forces: List<Force> = drives.flatten().map(force => i32(force))

// Sails for one tick in the winds that were last felt. The orders are the controllers' bytes.
pub simd fn Hulls.sail(edit self, rudders: [u8; n], winches: [u8; n], far_corner: Point) {
  proved require @is_ready_to_sail()

  // No steering can take a boat past what a lane has room for.
  claim @is_seaworthy()
  claim never panics

  claim every k in 0..n {
    before = Helm { rudder: i8((old @rudder)[k]), winch: u8((old @winch)[k]) }
    Helm { rudder: i8(@rudder[k]), winch: u8(@winch[k]) }.follows(before, Helm {
      rudder: i8.wrap(rudders[k]),
      winch: winches[k],
    })
  }

  simd512.enable()
  simd.enable_gathers()
  for k in 0..n {
    (rudder, winch) = (@rudder[k], @winch[k])
    @rudder[k] = i32(i8.wrap(rudders[k])).clamp(rudder - rudder_rate, rudder + rudder_rate)
    @winch[k] = i32(winches[k]).clamp(winch - winch_rate, winch + winch_rate)
  }

  var force: [Force; n] = [0; n], steps = [i32(0); n]
  for k in 0..n {
    force[k] = forces[(magnitude(@vane[k]) >> 8) * 32 + (@winch[k] >> 3)]
  }

  for k in 0..n {
    turn = @rudder[k] * (@speed[k] + sculling_speed) / turning_resistance
    @heading[k] = heading_of(@heading[k] + turn)
    bow = direction_of(@heading[k])
    (@bow_x[k], @bow_y[k]) = (bow.x, bow.y)

    drive = scaled(@apparent_speed[k] * @apparent_speed[k], force[k])
    proof drag_wins(@step[k], @apparent_speed[k], drive, drag(@speed[k], @rudder[k]))
    steps[k] = max(@step[k] + (drive - drag(@speed[k], @rudder[k])) / 400, 0)
  }

  for k in 0..n { @step[k] = steps[k] }

  scraping = move(edit @x, edit @fine_x, @step, @bow_x, i32(far_corner.x))
    | move(edit @y, edit @fine_y, @step, @bow_y, i32(far_corner.y))
  if scraping != 0 {
    for k in 0..n {
      @step[k] = if is_among(k, scraping) { @step[k] >> 1 } else { @step[k] }
    }
  }

  for k in 0..n { @speed[k] = i32(u32(@step[k]) / step_per_speed) }
}

// Returns `amount * factor / unit`.
inline fn scaled(amount: i32, factor: Fraction) -> i32 {
  require 0 <= amount <= 37_400 * 37_400
  claim (Int(result) * unit).abs() <= amount * Int(factor).abs()

  (amount >> unit_bits) * factor + (amount & (unit - 1)) * factor / unit
}

inline fn drag(speed: Speed, rudder: Rudder) -> i32 {
  claim is_drag(result, speed)

  squared = u32(speed * speed)
  waves = squared / 2000 * u32(speed) + squared % 2000 * u32(speed) / 2000
  hull = squared + waves
  effort = u32(rudder * rudder)
  i32(hull + (hull >> 14) * effort + (((hull & 0x3fff) * effort) >> 14))
}

// Moves the boats along one axis, as far as the bank. Returns those that it stopped.
inline fn move<n>(
  edit whole: [Millimeters; n],
  edit fine: [Micrometers; n],
  steps: [Step; n],
  bows: [Fraction; n],
  bank: Millimeters,
) -> Lanes {
  var wanted = [i32(0); n], rest: [Micrometers; n] = [0; n]
  for k in 0..n {
    // A meter is added, so that the division rounds down.
    sum = u32(fine[k] + scaled(steps[k], bows[k]) + 1_000_000)
    (wanted[k], rest[k]) = (whole[k] + i32(sum / 1000) - 1000, i32(sum % 1000))
  }

  stopped =
    lanes_where<n>(k => (wanted[k] < 0) | (wanted[k] > if rest[k] == 0 { bank } else { bank - 1 }))
  for k in 0..n {
    (whole[k], fine[k]) = (wanted[k].clamp(0, bank), if is_among(k, stopped) { 0 } else { rest[k] })
  }

  stopped
}
