import ../geometry { Point, Vector, direction }

test "a lane's direction is the plain one, at every angle" {
  for angle in 0..=0xffff {
    Direction { x, y } = direction_of(i32(angle))
    expect Vector { x, y } == direction(u16(angle))
  }
}

fn expect_plain_survey(x: Int, y: Int) {
  bearing = Vector { x, y }.bearing()
  length = Vector { x, y }.length_along(bearing)
  far = survey_far(i32(x), i32(y))
  expect far.bearing == bearing and min(Int(far.length), 32_000) == min(length, 32_000)
  if max(x.abs(), y.abs()) <= 32_500 {
    expect survey_near(i32(x), i32(y)) == Survey { bearing, length: i32(length) }
  }
}

test "a lane's survey is the plain one, on each side of each step of the table" {
  for large in [0, 1, 700, 32_499, 32_501, 9_999_999] {
    for step in 0..=tangent_steps {
      small = large * step / tangent_steps
      for (x, y) in [(small, large), (large, small), (min(small + 1, large), large)] {
        for (east, north) in [(1, 1), (1, -1), (-1, 1), (-1, -1)] {
          expect_plain_survey(x * east, y * north)
        }
      }
    }
  }
}

test "a lane's survey is the plain one, at any distance" (
  from: Point,
  to: Point,
  near: (i16, i16),
) {
  expect_plain_survey(to.x - from.x, to.y - from.y)
  expect_plain_survey(near.0, near.1)
}
