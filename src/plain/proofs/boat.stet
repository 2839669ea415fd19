// Why no wind and no steering can take a boat past its top speed.

part of boat

pub spec fn is_air(x: Int, y: Int) -> Bool { x.abs() <= strongest_air and y.abs() <= strongest_air }

// Whether a boat at this speed could feel this much wind.
pub spec fn is_apparent(wind: Int, speed: Int) -> Bool {
  0 <= wind and wind * unit <= (strongest_air + speed) * diagonal_reach
}

pub spec fn Boat.is_seaworthy(self) -> Bool {
  0 <= @step <= 100 * top_speed
    and 0 <= @fine_position.x < 1 << 34
    and 0 <= @fine_position.y < 1 << 34
}

// It has felt the wind since it last moved.
pub spec fn Boat.is_ready_to_sail(self) -> Bool {
  @is_seaworthy() and is_apparent(@apparent_speed, @step / 100)
}

// No entry in the table of drives is as large as 4,600.
pub spec fn is_drive(drive: Int, apparent: Int) -> Bool {
  -1 << 29 <= drive and drive * unit <= apparent * apparent * 4600
}

pub spec fn is_drag(drag: Int, speed: Int) -> Bool {
  speed * speed * (2000 + speed) < (drag + 1) * 2000 and 0 <= drag <= 1_200_000_000
}

pub proof fn a_length_is_bounded(x: Int, y: Int, along_x: Int, along_y: Int, limit: Int) {
  require x.abs() <= limit, y.abs() <= limit, along_x.abs() + along_y.abs() <= diagonal_reach
  claim x * along_x + y * along_y <= limit * diagonal_reach
}

pub proof fn drag_wins(step: Int, apparent: Int, drive: Int, drag: Int) {
  require 0 <= step <= 100 * top_speed, is_apparent(apparent, step / 100)
  require is_drive(drive, apparent), is_drag(drag, step / 100)
  claim step + (drive - drag) / 400 <= 100 * top_speed

  // The square of the apparent wind, and so the drive, is under a chord of its curve.
  most = max(apparent, 23_200)
  prove apparent * apparent <= 60_600 * most - 23_200 * 37_400

  // The drag is over its tangent at 5.9 m/s. The two lines are enough to compare.
  speed = step / 100
  prove speed * speed * (2000 + speed) >= 128_030_000 * speed - 480_378_000_000
}
