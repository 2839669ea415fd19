// The air over the pond: a steady breeze, gusts that drift with it, and the shadows of sails.
// Winds are vectors in millimeters a second, and point where the air is going.

import math { pi }
import random
import ../geometry {
  Angle, Point, Vector, degrees, direction, half_turn, max_coordinate, rounded, sine, unit,
}
import ./boat { is_air }

pub const ticks_per_second = 10

// Millimeters a second. In much more than this, a tick would be too long to follow the hull.
pub type WindSpeed = Int where 0 <= it <= 10_000

pub data Weather {
  from: Angle = 0,  // where the breeze comes from
  speed: WindSpeed = 3000,
  gusts: u8 = 12,  // how many are on the pond at once
  seed: u64 = 0,
}

// The weather in one race of a series or a contest, counted from 0. The seed wraps.
pub fn weather_of_race(weather: Weather, number: Size) -> Weather {
  Weather { ..weather, seed: weather.seed +% u64(number) }
}

// A round patch of stronger or weaker air, which builds and then dies away.
pub data Gust {
  center: Vector,
  radius: Int,
  peak: Vector,  // what it adds to the breeze at its center, in the middle of its life
  age: Int,
  lifetime: Int,
  strength: Int,  // the fraction of its peak that it has now
}

// A gust drifts by up to half a meter in each tick of its life, which is at most a minute.
pub spec fn Gust.is_in_range(self) -> Bool {
  0 <= @radius <= 30_000
    and @peak.x.abs() <= 6000
    and @peak.y.abs() <= 6000
    and 0 <= @age <= @lifetime
    and 1 <= @lifetime <= 600
    and 0 <= @strength <= unit
    and has_drifted_to(@center.x, @center.y, @age)
}

pub spec fn has_drifted_to(x: Int, y: Int, age: Int) -> Bool {
  -500 * age <= x <= max_coordinate + 500 * age and -500 * age <= y <= max_coordinate + 500 * age
}

// Nothing that a boat does reaches this state, so every fleet meets the same gusts for a seed.
pub type Wind {
  weather: Weather,
  far_corner: Point,
  pub readonly breeze: Vector,
  pub readonly gusts: List<Gust>,
  rng: random.Rng,
}
  claim @breeze.x.abs() <= 10_000 and @breeze.y.abs() <= 10_000
  claim @gusts.size <= 255 and every gust in @gusts { gust.is_in_range() }

pub fn Wind.new(weather: Weather, far_corner: Point) -> Wind {
  claim result.gusts.size == weather.gusts
  claim never panics

  breeze = direction(weather.from +% half_turn).scaled(weather.speed)
  var wind = Wind { weather, far_corner, breeze, gusts: [], rng: random.new(weather.seed) }
  for _ in 0..weather.gusts {
    // The first gusts start partway through their lives, or each race would open without any.
    var gust = wind.new_gust()
    gust.grow_to(wind.rng.below(gust.lifetime))
    wind.gusts.push(gust)
  }

  wind
}

pub fn Wind.new_gust(edit self) -> Gust {
  claim result.is_in_range() and result.age == 0

  toward = @weather.from +% half_turn +% degrees(@rng.between(-90, 90))
  Gust {
    center: Vector { x: @rng.between(0, @far_corner.x), y: @rng.between(0, @far_corner.y) },
    radius: @rng.between(12_000, 30_000),
    peak: direction(toward).scaled(@weather.speed * @rng.between(-30, 60) / 100),
    age: 0,
    lifetime: @rng.between(30, 60) * ticks_per_second,
    strength: 0,
  }
}

fn Gust.grow_to(edit self, age: Int) {
  @age = age
  @strength = sine(u16(age * half_turn / @lifetime))
}

// How far a gust goes in a tick, which is at half the breeze's speed.
pub fn Wind.drift(self) -> Vector {
  claim result.x.abs() <= 500 and result.y.abs() <= 500

  @breeze.scaled(unit / 2 / ticks_per_second)
}

// Moves on by one tick.
pub fn Wind.advance(edit self) {
  claim never panics

  drift = @drift()
  for at in 0..@gusts.size {
    if @gusts[at].age == @gusts[at].lifetime {
      fresh = @new_gust()
      @gusts[at] = fresh
    }

    edit gust = @gusts[at]
    gust.center = gust.center.plus(drift)
    gust.grow_to(gust.age + 1)
  }
}

// A gust's strength in rings of equal area, so that looking one up takes no square root.
pub const rings = 64

pub const falloff: List<i16> =
  List.filled_by(rings, ring => { i16(rounded(bell(F64(ring) / F64(rings)) * F64(unit))) })

// Falls smoothly from 1 at 0 to nothing at 1 and beyond.
fn bell(distance: F64) -> F64 { (1.0 + (min(distance, 1.0) * pi).cos()) / 2.0 }

// Returns the wind at a point, as it would be with no sails nearby.
pub fn Wind.at(self, point: Point) -> Vector {
  claim is_air(result.x, result.y)
  claim never panics

  var x = 0, y = 0, total_weight = 0
  for at, gust in @gusts {
    invariant 0 <= total_weight <= at * unit
    invariant x.abs() <= 6000 * total_weight and y.abs() <= 6000 * total_weight

    distance_squared = Vector { x: point.x, y: point.y }.minus(gust.center).length_squared()
    radius_squared = gust.radius * gust.radius
    if distance_squared >= radius_squared { continue }

    weight = gust.strength * falloff[distance_squared * rings / radius_squared] / unit
    x += gust.peak.x * weight
    y += gust.peak.y * weight
    total_weight += weight
  }

  // Gusts that overlap are blended, so that a pile of them is no wilder than the strongest.
  divisor = max(total_weight, unit)
  @breeze.plus(Vector { x: x / divisor, y: y / divisor })
}

// A shadow is a cone that widens and fades. The table has one half of it, in square cells.
pub const cell_size = 256
pub const cells_along = 32
pub const cells_across = 8

pub const shadows: List<List<i16>> = List.filled_by(cells_along, along => {
  List.filled_by(cells_across, across => {
    half_width = 3.0 + 5.0 * F64(along) / F64(cells_along)
    depth = 0.5 * (1.0 - F64(along) / F64(cells_along))
    i16(rounded(depth * bell(F64(across) / half_width) * F64(unit)))
  })
})

// No shadow reaches farther from its sail than this.
pub const shadow_reach = (cells_along + 1) * cell_size

// Returns the fraction of the wind that a sail takes from a point at this offset from it.
// `downwind` is the direction in which the air leaves that sail.
pub fn shelter(offset: Vector, downwind: Vector) -> Int {
  claim 0 <= result <= unit

  along = downwind.dot(offset)
  if along <= 0 { return 0 }

  row = shadows.get(along / (unit * cell_size)) else return 0
  row.get(downwind.cross(offset).abs() / (unit * cell_size)) else 0
}
