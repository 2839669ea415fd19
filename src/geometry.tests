test direction {
  degrees(0)   => Vector { x: 0, y: 16_384 }
  degrees(90)  => Vector { x: 16_384, y: 0 }
  degrees(180) => Vector { x: 0, y: -16_384 }
  degrees(-90) => Vector { x: -16_384, y: 0 }
}

test "a turn takes the shorter way, even past north" {
  expect turn_between(degrees(315), degrees(45)) == 0x4000
  expect turn_between(degrees(45), degrees(315)) == -0x4000
}

test "a direction's bearing is the angle that it came from" {
  for angle in 0..0x1_0000 by 7 {
    expect Int(turn_between(u16(angle), direction(u16(angle)).bearing())).abs() <= 54  // 0.3°
  }
}

test "bearings and lengths agree with floats" (from: Point, to: Point) {
  offset = from.to(to)
  bearing = u16.wrap(rounded(F64(offset.x).atan2(F64(offset.y)) / tau * 65536.0))
  expect Int(turn_between(bearing, offset.bearing())).abs() <= 22  // one step of the table

  length = rounded(F64(offset.length_squared()).sqrt())
  expect (offset.length_along(offset.bearing()) - length).abs() <= 1 + length / 10_000
}
