// Gusts in rows, which give a row of boats exactly the winds that `Wind.at` would.

import masks
import cpu/simd512
import ./geometry { Point, Vector, half_turn, max_coordinate, unit, unit_bits }
import ./hulls { Airs, Hulls }
import ./rows { Fraction, Lane, Lanes, Pair }
import ./rows { choose, direction_of, dot, for_each_lane, lanes, nearby, pair }
import ./wind { Gust, Weather, Wind, falloff, rings }

// A gust lives for a minute, in which it can drift 300 m beyond the bank.
type Drifted = i32 where -1_000_000 <= it <= max_coordinate + 1_000_000
type Peak = i32 where -6000 <= it <= 6000  // 60% of the strongest breeze
type Ticks = i32 where 0 <= it <= 1000
type Strength = i32 where 0 <= it <= unit

data Gusts {
  x: [Drifted; lanes] = [0; lanes],
  y: [Drifted; lanes] = [0; lanes],
  radius_squared: [i32; lanes] = [0; lanes],
  ring_scale: [F32; lanes] = [0.0; lanes],  // a little less than `rings / radius_squared`
  strength: [Strength; lanes] = [0; lanes],
  age: [Ticks; lanes] = [0; lanes],
  lifetime: [Ticks; lanes] = [0; lanes],
  peak_x: [Peak; lanes] = [0; lanes],
  peak_y: [Peak; lanes] = [0; lanes],
}

fn Gusts.put(edit self, lane: Lane, gust: Gust) {
  (@x[lane], @y[lane]) = (i32(gust.center.x), i32(gust.center.y))
  @radius_squared[lane] = i32(gust.radius * gust.radius)
  @ring_scale[lane] = F32(rings) / F32(gust.radius * gust.radius) * 0.9999
  (@age[lane], @lifetime[lane]) = (i32(gust.age), i32(gust.lifetime))
  @strength[lane] = i32(gust.strength)
  (@peak_x[lane], @peak_y[lane]) = (i32(gust.peak.x), i32(gust.peak.y))
}

// Moves on by one tick, and first replaces each gust that has died with the one that `renew` gives.
inline fn Gusts.advance(edit self, drift: Vector, renew: fn(Lane) -> Gust) {
  for_each_lane(masks.bitmask_x16(k => @age[k] == @lifetime[k]), lane => @put(lane, renew(lane)))

  (east, north) = (i16(drift.x), i16(drift.y))
  for k in 0..lanes {
    (@x[k], @y[k], @age[k]) = (@x[k] + east, @y[k] + north, @age[k] + 1)

    // A quotient that isn't whole is 1/1000 or more from being so, which an F32 can tell.
    phase = F32(@age[k] * i32(half_turn)) / F32(@lifetime[k])
    @strength[k] = direction_of(i32(phase.to_int_clamped(0, half_turn))).x
  }
}

const falloffs: [[Strength; lanes]; 4] = falloff_rows()

fn falloff_rows() -> [[Strength; lanes]; 4] {
  var table: [[Strength; lanes]; 4] = [[0; lanes]; 4]
  for ring, fraction in falloff { table[ring / lanes][ring % lanes] = fraction }
  table
}

inline fn falloff_at(ring: i32) -> Strength {
  (at, is_odd) = (ring & 15, ring & 16 != 0)
  inner = choose(is_odd, falloffs[1][at], falloffs[0][at])
  choose(ring & 32 != 0, choose(is_odd, falloffs[3][at], falloffs[2][at]), inner)
}

// The fraction of its peak that a gust gives at this squared distance from its center.
inline fn Gusts.weight(self, lane: Lane, distance_squared: i32) -> Strength {
  // The estimate is the ring or the one before. So the true remainder is under twice the divisor,
  // and its low 32 bits are all of it.
  estimate = i32((F32(distance_squared) * @ring_scale[lane]).to_int_clamped(0, rings - 1))
  remainder = distance_squared *% rings -% estimate *% @radius_squared[lane]
  ring = if remainder >= @radius_squared[lane] { estimate + 1 } else { estimate }

  weight = (@strength[lane] * falloff_at(ring)) >> unit_bits
  choose(distance_squared < @radius_squared[lane], weight, 0)
}

// The sums are whole numbers that can pass 2^32, and an F64 holds them exactly.
data Blend {
  x: [F64; lanes] = [0.0; lanes],
  y: [F64; lanes] = [0.0; lanes],
  weight: [F64; lanes] = [0.0; lanes],
}

// Adds one gust for each boat, which is in the lane of `gusts` that `pick` gives.
inline fn Blend.add(edit self, hulls: Hulls, afloat: Lanes, gusts: Gusts, pick: fn(Lane) -> Lane) {
  var squared = [i32(0); lanes]
  for k in 0..lanes {
    offset = pair(nearby(hulls.x[k] - gusts.x[pick(k)]), nearby(hulls.y[k] - gusts.y[pick(k)]))
    squared[k] = dot(offset, offset)
  }

  if masks.bitmask_x16(k => squared[k] < gusts.radius_squared[pick(k)]) & afloat == 0 { return }

  var weights: [Strength; lanes] = [0; lanes]
  for k in 0..lanes { weights[k] = gusts.weight(pick(k), squared[k]) }
  for k in 0..lanes {
    @x[k] += F64(weights[k] * gusts.peak_x[pick(k)])
    @y[k] += F64(weights[k] * gusts.peak_y[pick(k)])
    @weight[k] += F64(weights[k])
  }
}

inline fn Blend.airs(self, breeze: Vector) -> Airs {
  var airs = Airs {}
  (east, north) = (i16(breeze.x), i16(breeze.y))
  for k in 0..lanes {
    divisor = max(@weight[k], F64(unit))
    airs.x[k] = east + i32((@x[k] / divisor).to_int_clamped(-unit, unit))
    airs.y[k] = north + i32((@y[k] / divisor).to_int_clamped(-unit, unit))
  }

  airs
}

// The air over one race, with a gust in each lane.
pub type Sky { wind: Wind, rows: List<Gusts> }

// This fills the lanes that are left over.
const no_gust = Gust {
  center: Vector { x: 0, y: 0 },
  radius: 0,
  peak: Vector { x: 0, y: 0 },
  age: 0,
  lifetime: 600,
  strength: 0,
}

pub fn Sky.new(weather: Weather, far_corner: Point) -> Sky {
  wind = Wind(weather, far_corner)
  var rows = List.filled(wind.gusts.size.ceil_div(lanes), Gusts {})
  for at in 0..rows.size * lanes {
    rows[at / lanes].put(at % lanes, wind.gusts.get(at) else no_gust)
  }

  Sky { wind, rows }
}

pub simd fn Sky.advance(edit self) {
  simd512.enable()
  (drift, count) = (@wind.drift(), @wind.gusts.size)
  edit wind = @wind
  for row, edit gusts in @rows {
    gusts.advance(drift, lane => if row * lanes + lane < count { wind.new_gust() } else { no_gust })
  }
}

// Returns the winds at a row of boats. Only the lanes that are afloat are right.
pub simd fn Sky.at(self, hulls: Hulls, afloat: Lanes) -> Airs {
  simd512.enable()
  var blend = Blend {}
  for at in 0..@wind.gusts.size { blend.add(hulls, afloat, @rows[at / lanes], _ => at % lanes) }
  blend.airs(@wind.breeze)
}

// Returns the wind at one point. It's in few gusts, so only finding those is done in lanes.
pub inline fn Sky.at_point(self, point: Point) -> Vector {
  (east, north) = (i32(point.x), i32(point.y))
  var x = 0, y = 0, total_weight = 0
  for gusts in @rows {
    around = masks.bitmask_x16(k => {
      offset = pair(nearby(east - gusts.x[k]), nearby(north - gusts.y[k]))
      dot(offset, offset) < gusts.radius_squared[k]
    })

    for_each_lane(around, lane => {
      offset = Vector { x: east - gusts.x[lane], y: north - gusts.y[lane] }
      ring = offset.length_squared() * rings / gusts.radius_squared[lane]
      weight = (Int(gusts.strength[lane]) * falloff[ring]) >> unit_bits
      x += gusts.peak_x[lane] * weight
      y += gusts.peak_y[lane] * weight
      total_weight += weight
    })
  }

  divisor = max(total_weight, unit)
  @wind.breeze.plus(Vector { x: x / divisor, y: y / divisor })
}

// The air over 16 races, with a race in each lane and a row for each of their gusts.
pub type Skies { winds: List<Wind>, rows: List<Gusts> } where winds.size == lanes

// The first race has the weather's seed, and each of the others has the next one.
pub fn Skies.new(weather: Weather, far_corner: Point) -> Skies {
  winds = List.filled_by(lanes, lane => {
    Wind(Weather { ..weather, seed: weather.seed +% u64(lane) }, far_corner)
  })

  var rows = List.filled(weather.gusts, Gusts {})
  for lane, race in winds {
    for at, gust in race.gusts { rows[at].put(lane, gust) }
  }

  Skies { winds, rows }
}

pub simd fn Skies.advance(edit self) {
  simd512.enable()
  drift = @winds[0].drift()
  edit winds = @winds
  for edit gusts in @rows { gusts.advance(drift, lane => winds[lane].new_gust()) }
}

// Returns the winds at one boat in each race. Only the lanes that are afloat are right.
pub simd fn Skies.at(self, hulls: Hulls, afloat: Lanes) -> Airs {
  simd512.enable()
  var blend = Blend {}
  for gusts in @rows { blend.add(hulls, afloat, gusts, lane => lane) }
  blend.airs(@winds[0].breeze)
}
