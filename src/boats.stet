// A row of boats with all that a race keeps for each, apart from its controller. In one race
// they're 16 of the fleet, and in a series they're the same entry in 16 races.

import ./course { Course }
import ./geometry { Point }
import ./hulls { Hulls }
import ./judges { Hails, Situations }
import ./marks { Chart, Marks }
import ./panel { Register, full_scale }
import ./rows { Lane, Lanes, choose, for_each_lane, lanes, nearby, survey_far, survey_near }
import ./shadows { Sails, Shade }
import ./standings { Outcome }

pub data Boats {
  hulls: Hulls,
  sails: Sails = Sails(),
  shade: Shade = Shade(),
  hails: Hails = Hails(),
  situations: Situations = Situations(),
  marks: Marks,
}

pub fn Boats.new(course: Course, chart: Chart, racing: Lanes, berth: fn(Lane) -> Point) -> Boats {
  var hulls = Hulls {}
  heading = course.first_heading()
  for_each_lane(racing, lane => hulls.launch(lane, berth(lane), heading))
  Boats { hulls, marks: Marks(course, chart, hulls, racing) }
}

pub fn Boats.outcome(self, lane: Lane, course: Course, time_added: Duration) -> Outcome {
  @marks.voyages[lane].outcome(course, @hulls.position(lane), time_added)
}

// Calls `show` with each instrument's row of readings, which are what `show_readings` would write.
pub inline fn Boats.read_instruments(self, tick: Int, show: fn(Register, [u8; lanes])) {
  hulls = @hulls
  show(:vane, bytes(k => angle_byte(hulls.vane[k])))
  show(:wind_speed, bytes(k => dial(hulls.apparent_speed[k], 100)))
  show(:compass, bytes(k => angle_byte(hulls.heading[k])))
  show(:boat_speed, bytes(k => dial(hulls.speed[k], 40)))
  show(:winch_at, bytes(k => hulls.winch[k]))
  show(:clock, [u8.wrap(tick); lanes])

  var bearings = [i32(0); lanes], ranges = [i32(0); lanes]
  targets = @marks.targets
  for k in 0..lanes {
    buoy = survey_far(targets.x[k] - hulls.x[k], targets.y[k] - hulls.y[k])
    (bearings[k], ranges[k]) = (angle_byte(buoy.bearing - hulls.heading[k]), dial(buoy.length, 250))
  }

  show(:buoy_bearing, bytes(k => bearings[k]))
  show(:buoy_range, bytes(k => ranges[k]))
  show(:buoy_side, targets.side)

  for k in 0..lanes {
    (x, y) = @hails.offset(k)
    hail = survey_near(nearby(x), nearby(y))
    bearings[k] = choose(@hails.is_hailed(k), angle_byte(hail.bearing - hulls.heading[k]), 0)
    ranges[k] = choose(@hails.is_hailed(k), dial(hail.length, 100), full_scale)
  }

  show(:hail_bearing, bytes(k => bearings[k]))
  show(:hail_range, bytes(k => ranges[k]))
}

// Keeps the low byte of each reading.
inline fn bytes(reading: fn(Lane) -> i32) -> [u8; lanes] {
  var row = [u8(0); lanes]
  for k in 0..lanes { row[k] = u8.wrap(reading(k)) }
  row
}

inline fn angle_byte(angle: i32) -> i32 { (angle + 0x80) >> 8 }

inline fn dial(reading: i32, step: i32) -> i32 { min(reading, full_scale * step) / step }
