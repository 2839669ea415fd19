// The fast twin of the gusts in plain/wind.stet. It gives a row of boats exactly the winds that
// `Wind.at` would.

part proofs/gusts

import cpu/simd512
import ../geometry { Point, Vector, half_turn, max_coordinate, unit, unit_bits }
import ../plain/boat { is_air }
import ../plain/wind { Gust, Weather, Wind, falloff, has_drifted_to, rings, weather_of_race }
import ./hulls { Airs, Hulls }
import ./rows {
  Lane, Lanes, choose, direction_of, dot, for_each_lane, heat_size, is_among, lanes, lanes_where,
  nearby, offsets_of, pair, truncated,
}

const max_peak = 6000  // 60% of the strongest breeze

// A gust lives for a minute, in which it can drift 300 m beyond the bank.
type Drifted = i32 where -1_000_000 <= it <= max_coordinate + 1_000_000
type Breeze = i32 where -10_000 <= it <= 10_000
type Peak = i32 where -max_peak <= it <= max_peak
type Ticks = i32 where 0 <= it <= 1000
type Strength = i32 where 0 <= it <= unit

data Gusts<n> {
  x: [Drifted; n] = [0; n],
  y: [Drifted; n] = [0; n],
  radius_squared: [i32; n] = [0; n],
  ring_scale: [F32; n] = [0.0; n],  // a little less than `rings / radius_squared`
  strength: [Strength; n] = [0; n],
  age: [Ticks; n] = [0; n],
  lifetime: [Ticks; n] = [0; n],
  peak_x: [Peak; n] = [0; n],
  peak_y: [Peak; n] = [0; n],
}

fn Gusts.put(edit self, lane: Lane, gust: Gust) {
  proved require lane < n and gust.is_in_range() and @are_in_range()
  claim @are_in_range()
  claim every k in 0..n {
    (@age[k], @lifetime[k])
      == if k == lane {
        (i32(gust.age), i32(gust.lifetime))
      } else {
        ((old @age)[k], (old @lifetime)[k])
      }
  }

  claim never panics

  (@x[lane], @y[lane]) = (i32(gust.center.x), i32(gust.center.y))
  @radius_squared[lane] = i32(gust.radius * gust.radius)
  @ring_scale[lane] = F32(rings) / F32(gust.radius * gust.radius) * 0.9999
  (@age[lane], @lifetime[lane]) = (i32(gust.age), i32(gust.lifetime))
  @strength[lane] = i32(gust.strength)
  (@peak_x[lane], @peak_y[lane]) = (i32(gust.peak.x), i32(gust.peak.y))
}

// Moves on by one tick, and first replaces each gust that has died with the one that `renew` gives.
inline fn Gusts.advance(edit self, drift: Vector, renew: fn(Lane) -> Gust) {
  proved require @are_in_range() and drift.x.abs() <= 500 and drift.y.abs() <= 500

  dead = lanes_where<n>(k => @age[k] == @lifetime[k])
  for_each_lane(dead, lane => {
    invariant @are_in_range()
      and every k in 0..n { @age[k] < @lifetime[k] or (k >= lane and is_among(k, dead)) }

    @put(lane, renew(lane))
  })

  (east, north) = (i16(drift.x), i16(drift.y))
  for k in 0..n {
    invariant @are_in_range() and every later in k..n { @age[later] < @lifetime[later] }

    (@x[k], @y[k], @age[k]) = (@x[k] + east, @y[k] + north, @age[k] + 1)

    // A quotient that isn't whole is 1/1000 or more from being so, which an F32 can tell.
    phase = F32(@age[k] * i32(half_turn)) / F32(@lifetime[k])
    @strength[k] = direction_of(i32(phase.to_int_clamped(0, half_turn))).x
  }

  // This checks that no phase had to be clamped.
  if lanes_where<n>(k => @age[k] > @lifetime[k]) != 0 { panic("a gust outlived its lifetime") }
}

const falloffs: [[Strength; lanes]; 4] = falloff_rows()

fn falloff_rows() -> [[Strength; lanes]; 4] {
  var table: [[Strength; lanes]; 4] = [[0; lanes]; 4]
  for ring, fraction in falloff { table[ring / lanes][ring % lanes] = fraction }
  table
}

inline fn falloff_at(ring: i32) -> Strength {
  (at, is_odd) = (ring & 15, ring & 16 != 0)
  inner = choose(is_odd, falloffs[1][at], falloffs[0][at])
  choose(ring & 32 != 0, choose(is_odd, falloffs[3][at], falloffs[2][at]), inner)
}

// The fraction of its peak that a gust gives at this squared distance from its center.
inline fn Gusts.weight(self, lane: Lane, distance_squared: i32) -> Strength {
  // Inside the gust, the estimate is the ring or the one before. So the true remainder is under
  // twice the divisor, and its low 32 bits are all of it. Outside, the ring isn't used.
  estimate = i32((F32(distance_squared) * @ring_scale[lane]).to_int_clamped(0, rings - 1))
  remainder = distance_squared *% rings -% estimate *% @radius_squared[lane]
  ring = if remainder >= @radius_squared[lane] { estimate + 1 } else { estimate }

  weight = (@strength[lane] * falloff_at(ring)) >> unit_bits
  choose(distance_squared < @radius_squared[lane], weight, 0)
}

// The gusts at each boat. The sums are whole numbers that can pass 2^32, which an F64 holds
// exactly.
data Blend<n> { x: [F64; n] = [0.0; n], y: [F64; n] = [0.0; n], weight: [F64; n] = [0.0; n] }

// What the gusts add to the breeze along one axis.
inline fn blended(sum: F64, weight: F64) -> i32 {
  proved require is_sum_of(16, sum, weight)
  claim Int(result).abs() <= max_peak + 1

  divisor = if weight > F64(unit) { weight } else { F64(unit) }
  prove (sum / divisor).abs() <= 6000.5
  truncated(F32((sum / divisor).trunc()))
}

// Adds up to 16 gusts, which is few enough to sum in 32 bits. A boat's gust number `at` is in
// `rows[row_of(at)]`, in the lane that `lane_of` gives for `at` and the boat's own lane.
inline fn Blend.add(
  edit self,
  hulls: Hulls<n>,
  afloat: Lanes,
  count: Size,
  rows: [Gusts<n>],
  row_of: fn(Size) -> Size,
  lane_of: fn(Lane, Lane) -> Lane,
  groups: ProofOnly<Int>,  // how many have been added so far
) {
  require count <= lanes
  proved require @is_of(groups) and groups < 16
  claim @is_of(groups + 1)

  var x = [i32(0); n], y = [i32(0); n], total = [i32(0); n]
  for at in 0..count {
    // This spares the sums their checks for overflow.
    invariant every k in 0..n {
      -at * max_peak * unit <= x[k] <= at * max_peak * unit
        and -at * max_peak * unit <= y[k] <= at * max_peak * unit
        and 0 <= total[k] <= at * unit
    }

    invariant every k in 0..n {
      Int(x[k]).abs() <= max_peak * Int(total[k]) and Int(y[k]).abs() <= max_peak * Int(total[k])
    }

    gusts = rows[row_of(at)]
    offsets = offsets_of<n>(k => {
      (hulls.x[k] - gusts.x[lane_of(at, k)], hulls.y[k] - gusts.y[lane_of(at, k)])
    })

    // Boats in different races are seldom all outside their gusts.
    if n == lanes {
      inside =
        lanes_where<n>(k => dot(offsets[k], offsets[k]) < gusts.radius_squared[lane_of(at, k)])
      if inside & afloat == 0 { continue }
    }

    for k in 0..n {
      lane = lane_of(at, k)
      weight = gusts.weight(lane, dot(offsets[k], offsets[k]))
      x[k] += weight * gusts.peak_x[lane]
      y[k] += weight * gusts.peak_y[lane]
      total[k] += weight
    }
  }

  for k in 0..n {
    invariant every lane in 0..n {
      if lane < k {
        is_sum_of(groups + 1, @x[lane], @weight[lane])
          and is_sum_of(groups + 1, @y[lane], @weight[lane])
      } else {
        is_sum_of(groups, @x[lane], @weight[lane]) and is_sum_of(groups, @y[lane], @weight[lane])
      }
    }

    proof one_more_group(groups, @x[k], @weight[k], x[k], total[k])
    proof one_more_group(groups, @y[k], @weight[k], y[k], total[k])
    @x[k] += F64(x[k])
    @y[k] += F64(y[k])
    @weight[k] += F64(total[k])
  }
}

inline fn Blend.airs(self, breeze: Vector) -> Airs<n> {
  proved require @is_of(16) and breeze.x.abs() <= 10_000 and breeze.y.abs() <= 10_000
  claim never panics

  var x = [i32(0); n], y = [i32(0); n]
  (east, north): (Breeze, Breeze) = (i32(breeze.x), i32(breeze.y))
  for k in 0..n {
    x[k] = east + blended(@x[k], @weight[k])
    y[k] = north + blended(@y[k], @weight[k])
  }

  var airs = Airs<n> {}
  for k in 0..n { airs.x[k] = x[k] }
  for k in 0..n { airs.y[k] = y[k] }
  airs
}

// The air over one race, with a gust in each lane.
pub type Sky { wind: Wind, rows: List<Gusts<lanes>> }
  claim @rows.size == (@wind.gusts.size + lanes - 1) / lanes
  claim every gusts in @rows { gusts.are_in_range() }

// This fills the lanes that are left over.
const no_gust = Gust {
  center: Vector { x: 0, y: 0 },
  radius: 0,
  peak: Vector { x: 0, y: 0 },
  age: 0,
  lifetime: 600,
  strength: 0,
}

pub fn Sky.new(weather: Weather, far_corner: Point) -> Sky {
  claim never panics

  wind = Wind(weather, far_corner)
  var rows = List.filled(wind.gusts.size.ceil_div(lanes), Gusts<lanes> {})
  for at in 0..rows.size * lanes {
    rows[at / lanes].put(at % lanes, wind.gusts.get(at) else no_gust)
  }

  Sky { wind, rows }
}

pub simd fn Sky.advance(edit self) {
  claim never panics

  simd512.enable()
  (drift, count) = (@wind.drift(), @wind.gusts.size)
  edit wind = @wind
  for row, edit gusts in @rows {
    gusts.advance(drift, lane => if row * lanes + lane < count { wind.new_gust() } else { no_gust })
  }
}

// Returns the winds at a row of boats. Only the lanes that are afloat are right.
pub simd fn Sky.at(self, hulls: Hulls<lanes>, afloat: Lanes) -> Airs<lanes> {
  claim never panics

  simd512.enable()
  var blend = Blend<lanes> {}
  for row in 0..@rows.size {
    invariant blend.is_of(row)

    count = min(@wind.gusts.size - row * lanes, lanes)
    blend.add(hulls, afloat, count, @rows, _ => row, (at, _) => at, proof_only(row))
  }

  blend.airs(@wind.breeze)
}

// Returns the wind at one point. It's in few gusts, so only finding those is done in lanes.
pub inline fn Sky.at_point(self, point: Point) -> Vector {
  claim is_air(result.x, result.y)
  claim never panics

  (east, north) = (i32(point.x), i32(point.y))
  var x = 0, y = 0, total_weight = 0
  for row, gusts in @rows {
    invariant total_weight <= row * lanes * unit
    invariant 0 <= total_weight
      and x.abs() <= 6000 * total_weight
      and y.abs() <= 6000 * total_weight

    around = lanes_where<lanes>(k => {
      offset = pair(nearby(east - gusts.x[k]), nearby(north - gusts.y[k]))
      dot(offset, offset) < gusts.radius_squared[k]
    })

    for_each_lane(around, lane => {
      invariant total_weight <= (row * lanes + min(lane, lanes)) * unit
      invariant 0 <= total_weight
        and x.abs() <= 6000 * total_weight
        and y.abs() <= 6000 * total_weight

      offset = Vector { x: east - gusts.x[lane], y: north - gusts.y[lane] }
      ring = offset.length_squared() * rings / gusts.radius_squared[lane]
      weight = (Int(gusts.strength[lane]) * falloff[ring]) >> unit_bits
      x += gusts.peak_x[lane] * weight
      y += gusts.peak_y[lane] * weight
      total_weight += weight
    })
  }

  divisor = max(total_weight, unit)
  @wind.breeze.plus(Vector { x: x / divisor, y: y / divisor })
}

// The air over a heat's races, with a race in each lane and a row for each of their gusts.
pub type Skies { winds: List<Wind>, rows: List<Gusts<heat_size>> } where winds.size == heat_size
  claim @rows.size <= 255 and every gusts in @rows { gusts.are_in_range() }

// The first race has the weather's seed, and each of the others has the next one.
pub fn Skies.new(weather: Weather, far_corner: Point) -> Skies {
  claim never panics

  winds = List.filled_by(heat_size, lane => Wind(weather_of_race(weather, lane), far_corner))
  var rows = List.filled(weather.gusts, Gusts<heat_size> {})
  for lane, race in winds {
    for at, gust in race.gusts { rows[at].put(lane, gust) }
  }

  Skies { winds, rows }
}

pub simd fn Skies.advance(edit self) {
  claim never panics

  simd512.enable()
  drift = @winds[0].drift()
  edit winds = @winds
  for edit gusts in @rows { gusts.advance(drift, lane => winds[lane].new_gust()) }
}

// Returns the winds at one boat in each race. Only the lanes that are afloat are right.
pub simd fn Skies.at(self, hulls: Hulls<heat_size>, afloat: Lanes) -> Airs<heat_size> {
  claim never panics

  simd512.enable()
  var blend = Blend<heat_size> {}
  for number in 0..@rows.size.ceil_div(lanes) {
    invariant blend.is_of(number)

    group = @rows[number * lanes..].first_items(lanes)
    blend.add(hulls, afloat, group.size, group, at => at, (_, lane) => lane, proof_only(number))
  }

  blend.airs(@winds[0].breeze)
}
