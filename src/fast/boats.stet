// The fast twin of plain/racer.stet and plain/panel.stet: a row of boats with all that a race keeps
// for each, apart from its controller. In one race they're 16 of the fleet, and in a series they're
// the same entry in each of a heat's races.

import ../course { Course }
import ../geometry { Point }
import ../plain/panel { Register, full_scale }
import ../standings { Outcome }
import ../tracks { Fix }
import ./hails { Hails }
import ./hulls { Airs, Hulls }
import ./judges { Situations }
import ./marks { Chart, Marks }
import ./rows { Lane, Lanes, are_first, choose, first_lanes, nearby, survey_far, survey_near }
import ./shadows { Sails, Shade }

pub data Boats<n> {
  hulls: Hulls<n>,
  open_winds: Airs<n> = Airs<n> {},  // before any shadow, at the end of the last tick
  sails: Sails<n> = Sails<n>(),
  shade: Shade<n> = Shade<n>(),
  hails: Hails<n> = Hails<n>(),
  situations: Situations<n>,
  marks: Marks<n>,
  heeds_hails: Bool,  // If no program in the row reads them, they aren't worked out.
}

// There's a boat in each of the first lanes, at its berth, and it has felt the wind there.
pub fn Boats.new(
  course: Course,
  chart: Chart,
  berths: [Point],
  heeds_hails: Bool,
  winds: fn(Hulls<n>, Lanes) -> Airs<n>,
) -> Boats<n> {
  proved require berths.size <= n
  claim result.is_ready(course, chart) and result.marks.voyages.size == berths.size
  claim are_first(result.marks.racing, berths.size) and result.hulls.is_ready_to_sail()
  claim every voyage in result.marks.voyages {
    every start: Fix {
      if start.tick == 0 { voyage.has_followed(course, [start]) }
    }
  }

  claim never panics

  var hulls = Hulls<n> {}
  heading = course.first_heading()
  for lane, berth in berths { hulls.launch(lane, berth, heading) }
  racing = first_lanes(berths.size)
  hulls.feel(winds(hulls, racing))
  marks = Marks<n>(course, chart, hulls, racing)
  Boats<n> { hulls, situations: Situations<n>(hulls), marks, heeds_hails }
}

// Whether the marks have seen the hulls' last moves.
pub spec fn Boats.is_ready(self, course: Course, chart: Chart) -> Bool {
  @marks.is_on(course)
    and @marks.is_watching(chart)
    and @marks.x == @hulls.x
    and @marks.y == @hulls.y
    and @hulls.is_seaworthy()
}

// Rows whose boats have all finished are left as they are, so this says nothing about them.
pub spec fn have_felt_the_wind<n>(rows: [Boats<n>]) -> Bool {
  every boats in rows { boats.marks.racing == 0 or boats.hulls.is_ready_to_sail() }
}

// Only their hails and their shade have changed.
pub spec fn are_as_they_were<n>(rows: [Boats<n>], before: [Boats<n>]) -> Bool {
  rows.size == before.size and every row, boats in rows {
    identical(boats, Boats<n> { ..before[row], hails: boats.hails, shade: boats.shade })
  }
}

// They may have felt the wind or been sighted, but they haven't sailed.
pub spec fn are_unmoved<n>(rows: [Boats<n>], before: [Boats<n>]) -> Bool {
  rows.size == before.size and every row, boats in rows {
    identical(boats.marks, before[row].marks)
      and boats.hulls.speed == before[row].hulls.speed
      and boats.hulls.step == before[row].hulls.step
      and boats.hulls.x == before[row].hulls.x
      and boats.hulls.y == before[row].hulls.y
  }
}

// Shows the umpire the end of a tick, once the boats have felt the wind.
pub inline fn Boats.sight(edit self, tick: Int) {
  @situations.sight(@hulls, @open_winds, @marks.targets, @marks.racing, tick)
}

pub fn Boats.outcome(self, lane: Lane, course: Course, time_added: Duration) -> Outcome {
  @marks.voyages[lane].outcome(course, @hulls.position(lane), time_added)
}

// Calls `show` with each instrument's row of readings, which are what `show_readings` would write.
pub inline fn Boats.read_instruments(self, tick: Int, show: fn(Register, [u8; n])) {
  hulls = @hulls
  show(:vane, bytes<n>(k => angle_byte(hulls.vane[k])))
  show(:wind_speed, bytes<n>(k => dial(hulls.apparent_speed[k], 100)))
  show(:compass, bytes<n>(k => angle_byte(hulls.heading[k])))
  show(:boat_speed, bytes<n>(k => dial(hulls.speed[k], 40)))
  show(:winch_at, bytes<n>(k => hulls.winch[k]))
  show(:clock, [u8.wrap(tick); n])

  var bearings = [i32(0); n], ranges = [i32(0); n]
  targets = @marks.targets
  for k in 0..n {
    buoy = survey_far(targets.x[k] - hulls.x[k], targets.y[k] - hulls.y[k])
    (bearings[k], ranges[k]) = (angle_byte(buoy.bearing - hulls.heading[k]), dial(buoy.length, 250))
  }

  show(:buoy_bearing, bytes<n>(k => bearings[k]))
  show(:buoy_range, bytes<n>(k => ranges[k]))
  show(:buoy_side, targets.side)
  if not @heeds_hails { return }

  for k in 0..n {
    (x, y) = @hails.offset(k)
    hail = survey_near(nearby(x), nearby(y))
    bearings[k] = choose(@hails.is_hailed(k), angle_byte(hail.bearing - hulls.heading[k]), 0)
    ranges[k] = choose(@hails.is_hailed(k), dial(hail.length, 100), full_scale)
  }

  show(:hail_bearing, bytes<n>(k => bearings[k]))
  show(:hail_range, bytes<n>(k => ranges[k]))
}

// Keeps the low byte of each reading.
inline fn bytes<n>(reading: fn(Lane) -> i32) -> [u8; n] {
  var row = [u8(0); n]
  for k in 0..n { row[k] = u8.wrap(reading(k)) }
  row
}

inline fn angle_byte(angle: i32) -> i32 { (angle + 0x80) >> 8 }

// Multiplying is faster than dividing, and is exact for readings that are this small.
inline fn dial(reading: i32, step: i32) -> i32 {
  require reading >= 0, step == 40 or step == 100 or step == 250
  claim result == min(reading / step, full_scale)

  (min(reading, full_scale * step) * (((1 << 23) + step - 1) / step)) >> 23
}
