import random
import ../geometry { direction }
import ./rows { lanes }

test "a row of hulls sails as its boats would alone" (seed: u32, corner: Point) {
  var rng = random.new(seed), hulls = Hulls<lanes> {}, boats = List<Boat>()
  for lane in 0..lanes {
    // Most start beside a bank.
    (x, y) = ([0, corner.x, corner.x / 2][rng.below(3)], [0, corner.y, corner.y / 2][rng.below(3)])
    heading = u16(rng.below(0x1_0000))
    boats.push(Boat(Point { x, y }, heading))
    hulls.launch(lane, Point { x, y }, heading)
  }

  var airs = Airs<lanes> {}, rudders = [u8(0); lanes], winches = [u8(0); lanes]
  for tick in 0..100 {
    for lane in 0..lanes {
      if tick > 0 and not rng.chance(0.05) { continue }
      air = direction(u16(rng.below(0x1_0000))).scaled([0, 3000, 16_002][rng.below(3)])
      (airs.x[lane], airs.y[lane]) = (i32(air.x), i32(air.y))
      (rudders[lane], winches[lane]) = (u8(rng.below(2) * rng.below(256)), u8(rng.below(256)))
    }

    hulls.feel(airs)
    hulls.sail(rudders, winches, corner)
    for lane, edit plain in boats {
      plain.feel(Vector { x: airs.x[lane], y: airs.y[lane] })
      plain.sail(Helm { rudder: i8.wrap(rudders[lane]), winch: winches[lane] }, corner)
      expect hulls.boat(lane) == plain
    }
  }
}

// The sail's best force is tried in the most wind that a boat could meet, from dead ahead.
test "no wind can take a boat past the speeds that a lane has room for" {
  best = Int(forces.max() else panic("it isn't empty"))
  for speed in 0..=6000 {
    drive = (16_010 + speed).pow(2) * best / unit
    gain = (drive - drag(i32(speed), 0)) / 400
    expect (speed + 1) * step_per_speed + gain <= 6000 * step_per_speed
  }
}
