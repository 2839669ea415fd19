const corner = Point { x: 100_000, y: 100_000 }
const middle = Point { x: 50_000, y: 50_000 }

test "without gusts, the breeze is the same everywhere" (point: Point) {
  var wind = Wind(Weather { from: degrees(90), gusts: 0 }, corner)
  wind.advance()
  expect wind.at(point) == Vector { x: -3000, y: 0 }
}

test "a gust drifts downwind at half the breeze's speed" {
  var wind = Wind(Weather { gusts: 1 }, corner)
  wind.gusts[0].grow_to(0)
  start = wind.gusts[0].center
  for _ in 0..10 * ticks_per_second { wind.advance() }
  expect wind.gusts[0].center.minus(start) == Vector { x: 0, y: -14_900 }
}

test "gusts and lulls come and go, without sudden jumps" {
  var wind = Wind(Weather { seed: 1 }, corner), speeds = List<Int>()
  for _ in 0..6000 {
    wind.advance()
    speeds.push(wind.at(middle).length_squared().isqrt())
  }

  expect speeds.any(speed => speed > 3500) and speeds.any(speed => speed < 2900)
  for tick in 1..speeds.size { expect (speeds[tick] - speeds[tick - 1]).abs() < 150 }
}

test "no pile of gusts adds more than 60% to the breeze" (weather: Weather) {
  var wind = Wind(weather, Point { x: 1000, y: 1000 })
  for _ in 0..50 {
    wind.advance()
    added = wind.at(Point { x: 500, y: 500 }).minus(wind.breeze).length_squared().isqrt()
    expect added <= weather.speed * 60 / 100 + 1  // The 1 is for the table's rounding.
  }
}

fn percent_taken(x: Int, y: Int) -> Int {
  shelter(Vector { x, y }, direction(half_turn)) * 100 / unit
}

// The wind is from the north, so the shadow lies to the south.
test percent_taken {
  0, -100     => 50
  0, -4096    => 25
  800, -4096  => 10
  -800, -4096 => 10
  2000, -4096 => 0
  0, -8200    => 0
  0, 1000     => 0
  0, 0        => 0
}

test "no shadow goes beyond its stated reach" (downwind: Angle) {
  for angle in 0..0x1_0000 by 128 {
    expect shelter(direction(u16(angle)).scaled(shadow_reach), direction(downwind)) == 0
  }
}
