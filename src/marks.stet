// Follows a row of boats around the course.
//
// Nothing can happen to a boat's roundings unless it crosses the line of a gate or of the finish.
// So the rows only watch which side of each line their boats are on, and leave the rest to a
// Voyage.

import cpu/simd512
import ./course { Course }
import ./geometry { Point, Vector }
import ./hulls { Hulls }
import ./rows { Lane, Lanes, Millimeters, for_each_lane, lanes_where }
import ./voyage { Voyage }

// A point is on a line's left if `x * along_x + y * along_y > limit`. Those are whole numbers of
// under 2^48, so an F64 holds them exactly.
data Divide { along_x: F64, along_y: F64, limit: F64 }

fn Divide.new(origin: Point, direction: Vector) -> Divide {
  Divide {
    along_x: F64(-direction.y),
    along_y: F64(direction.x),
    limit: F64(direction.cross(Vector { x: origin.x, y: origin.y })),
  }
}

// What all the rows in a race need to know about its course.
pub type Chart { divides: List<Divide>, zones: List<i32> }

pub fn Chart.new(course: Course) -> Chart {
  var divides = course.gates.map(gate => Divide(gate.origin, gate.outward))
  finish = course.finish.from.to(course.finish.to)
  side = course.last_leg_side()
  divides.push(Divide(course.finish.from, Vector { x: finish.x * side, y: finish.y * side }))

  var numbers = Map<Point, i32>(), zones = List<i32>()
  for buoy in course.buoys {
    zones.push(numbers.get_or_insert(buoy.position, i32(numbers.size + 1)))
  }

  Chart { divides, zones }
}

// What each boat is sailing toward.
pub data Targets<n> {
  x: [Millimeters; n] = [0; n],
  y: [Millimeters; n] = [0; n],
  side: [u8; n] = [0; n],   // as the panel shows it
  zone: [i32; n] = [0; n],  // Each buoy's position has a number, and the finish has 0.
}

pub type Marks<n> {
  pub readonly racing: Lanes = 0,
  pub readonly targets: Targets<n> = Targets<n> {},
  pub voyages: List<Voyage>,
  on_left: List<Lanes>,  // for each divide

  // Where the boats were at the end of the last tick.
  x: [Millimeters; n],
  y: [Millimeters; n],
}

pub fn Marks.new(course: Course, chart: Chart, hulls: Hulls<n>, racing: Lanes) -> Marks<n> {
  var marks = Marks<n> {
    racing,
    voyages: List.filled(racing.bit_width(), Voyage(course)),
    on_left: List.filled(chart.divides.size, 0),
    x: hulls.x,
    y: hulls.y,
  }

  _ = marks.change_sides(chart, hulls)
  for_each_lane(racing, lane => marks.aim(lane, course, chart))
  marks
}

// Extends each track to where its boat is now.
pub inline fn Marks.follow(edit self, course: Course, chart: Chart, hulls: Hulls<n>, tick: Int) {
  crossed = @change_sides(chart, hulls) & @racing
  if crossed != 0 { @follow_closely(crossed, course, chart, hulls, tick) }
  (@x, @y) = (hulls.x, hulls.y)
}

// Returns the boats that have crossed any line.
simd fn Marks.change_sides(edit self, chart: Chart, hulls: Hulls<n>) -> Lanes {
  simd512.enable()
  var x = [0.0; n], y = [0.0; n], crossed: Lanes = 0
  for k in 0..n { (x[k], y[k]) = (F64(hulls.x[k]), F64(hulls.y[k])) }
  for at, line in chart.divides {
    on_left = lanes_where<n>(k => x[k].mul_add(line.along_x, y[k] * line.along_y) > line.limit)
    crossed |= on_left ^ replace(edit @on_left[at], on_left)
  }

  crossed
}

fn Marks.follow_closely(
  edit self,
  crossed: Lanes,
  course: Course,
  chart: Chart,
  hulls: Hulls<n>,
  tick: Int,
) {
  for_each_lane(crossed, lane => {
    @voyages[lane].follow(course, Point { x: @x[lane], y: @y[lane] }, hulls.position(lane), tick)
    @aim(lane, course, chart)
    if not @voyages[lane].is_racing() { @racing &= ~rows.only(lane) }
  })
}

fn Marks.aim(edit self, lane: Lane, course: Course, chart: Chart) {
  target = @voyages[lane].target(course)
  (@targets.x[lane], @targets.y[lane]) = (i32(target.position.x), i32(target.position.y))
  @targets.side[lane] = target.side_reading()
  @targets.zone[lane] = chart.zones.get(@voyages[lane].buoys()) else 0
}
