// The fast way to use plain/voyage.stet, which follows a row of boats around the course.
//
// Nothing can happen to a boat's roundings unless it crosses the line of a gate or of the finish.
// So the rows only watch which side of each line their boats are on, and leave the rest to a
// Voyage.

part proofs/marks

import cpu/simd512
import ../course { Course }
import ../geometry { Point, Vector }
import ../plain/rounding { crossings, left_of }
import ../plain/voyage { Voyage }
import ../tracks { Fix }
import ./hulls { Hulls }
import ./rows { Lane, Lanes, Millimeters, are_first, for_each_lane, is_among, lanes_where }

// The line of a gate or of the finish.
data Divide { along_x: i32, along_y: i32, limit: Int }

fn Divide.new(origin: Point, direction: Vector) -> Divide {
  Divide {
    along_x: i32(-direction.y),
    along_y: i32(direction.x),
    limit: direction.cross(Vector { x: origin.x, y: origin.y }),
  }
}

inline fn Divide.has_on_left(self, x: Millimeters, y: Millimeters) -> Bool {
  Int(x) * @along_x + Int(y) * @along_y > @limit
}

// What all the rows in a race need to know about its course.
pub type Chart { divides: List<Divide>, zones: List<i32> }

pub fn Chart.new(course: Course) -> Chart {
  claim result.is_of(course)

  var divides = course.gates.map(gate => Divide(gate.origin, gate.outward))
  finish = course.finish.from.to(course.finish.to)
  side = course.last_leg_side()
  divides.push(Divide(course.finish.from, Vector { x: finish.x * side, y: finish.y * side }))

  // A Map has under 2^32 keys, so even numbers that wrap are all different, and aren't 0.
  var numbers = Map<Point, i32>(), zones = List<i32>()
  for buoy in course.buoys {
    zones.push(numbers.get_or_insert(buoy.position, i32.wrap(numbers.size + 1)))
  }

  Chart { divides, zones }
}

// What each boat is sailing toward.
pub data Targets<n> {
  x: [Millimeters; n] = [0; n],
  y: [Millimeters; n] = [0; n],
  side: [u8; n] = [0; n],   // as the panel shows it
  zone: [i32; n] = [0; n],  // Each buoy's position has a number, and the finish has 0.
}

pub type Marks<n> {
  pub readonly racing: Lanes = 0,
  pub readonly targets: Targets<n> = Targets<n> {},
  pub voyages: List<Voyage>,
  on_left: List<Lanes>,  // for each divide

  // Where the boats were at the end of the last tick.
  pub readonly x: [Millimeters; n],
  pub readonly y: [Millimeters; n],
}

pub fn Marks.new(course: Course, chart: Chart, hulls: Hulls<n>, racing: Lanes) -> Marks<n> {
  claim result.is_on(course)
  proved require are_first(racing, racing.bit_width()) and racing.bit_width() <= n
  claim result.is_watching(chart) and result.x == hulls.x and result.y == hulls.y
  claim result.racing == racing and result.voyages.size == racing.bit_width()
  claim every voyage in result.voyages {
    every start: Fix {
      if start.tick == 0 { voyage.has_followed(course, [start]) }
    }
  }

  var marks = Marks<n> {
    racing,
    voyages: List.filled(racing.bit_width(), Voyage(course)),
    on_left: List.filled(chart.divides.size, 0),
    x: hulls.x,
    y: hulls.y,
  }

  _ = marks.change_sides(chart, hulls)
  for_each_lane(racing, lane => marks.aim(lane, course, chart))
  marks
}

// Extends each track to where its boat is now.
pub inline fn Marks.follow(edit self, course: Course, chart: Chart, hulls: Hulls<n>, tick: Int) {
  proved require chart.is_of(course) and @is_watching(chart) and @is_on(course)
  proved require 1 <= tick < 1 << 47
  claim @is_on(course)
  claim never panics

  // Each voyage is as if it had been told of its boat's move, even if the move crossed no line.
  spec before = old self
  claim @is_watching(chart) and @x == hulls.x and @y == hulls.y
  claim @voyages.size == before.voyages.size and @racing & ~before.racing == 0
  claim @has_told(before, before.racing, course, hulls, tick)

  crossed = @change_sides(chart, hulls) & @racing
  prove every lane in 0..@voyages.size {
    if is_among(lane, @racing) and not is_among(lane, crossed) {
      @voyages[lane].is_after(@voyages[lane], course, @position(lane), hulls.position(lane), tick)
    }
  } by {
    a_quiet_move_changes_nothing(
      @voyages[lane],
      course,
      chart,
      @position(lane),
      hulls.position(lane),
      tick,
    )
  }

  if crossed != 0 { @follow_closely(crossed, course, chart, hulls, tick) }
  (@x, @y) = (hulls.x, hulls.y)
}

// Returns the boats that have crossed any line.
simd fn Marks.change_sides(edit self, chart: Chart, hulls: Hulls<n>) -> Lanes {
  proved require @on_left.size == chart.divides.size
  claim are_sides(@on_left, chart, hulls.x, hulls.y)
  claim every at, sides in @on_left { (sides ^ (old @on_left)[at]) & ~result == 0 }

  simd512.enable()
  var crossed: Lanes = 0
  for at, line in chart.divides {
    on_left = lanes_where<n>(k => line.has_on_left(hulls.x[k], hulls.y[k]))
    crossed |= on_left ^ replace(edit @on_left[at], on_left)
  }

  crossed
}

fn Marks.follow_closely(
  edit self,
  crossed: Lanes,
  course: Course,
  chart: Chart,
  hulls: Hulls<n>,
  tick: Int,
) {
  proved require @knows_who_is_racing() and crossed & ~@racing == 0
  proved require @is_on(course) and 1 <= tick < 1 << 47
  claim @is_on(course)
  claim never panics

  spec before = old self
  claim @knows_who_is_racing() and @voyages.size == before.voyages.size
  claim @racing & ~before.racing == 0
  claim @has_told(before, crossed, course, hulls, tick)

  for_each_lane(crossed, lane => {
    invariant @knows_who_is_racing() and @voyages.size == before.voyages.size
    invariant @racing & ~before.racing == 0 and @is_on(course)
    invariant every k, voyage in @voyages {
      if is_among(k, crossed) and k < lane {
        voyage.is_after(before.voyages[k], course, before.position(k), hulls.position(k), tick)
      } else {
        identical(voyage, before.voyages[k])
      }
    }

    prove is_among(lane, crossed) and is_among(lane, before.racing)
    prove before.voyages[lane].is_racing()
    @voyages[lane].follow(course, @position(lane), hulls.position(lane), tick)
    @aim(lane, course, chart)
    if not @voyages[lane].is_racing() { @racing &= ~rows.only(lane) }
  })
}

pub fn Marks.position(self, lane: Lane) -> Point {
  require lane < n
  claim never panics

  Point { x: @x[lane], y: @y[lane] }
}

fn Marks.aim(edit self, lane: Lane, course: Course, chart: Chart) {
  target = @voyages[lane].target(course)
  (@targets.x[lane], @targets.y[lane]) = (i32(target.position.x), i32(target.position.y))
  @targets.side[lane] = target.side_reading()
  @targets.zone[lane] = chart.zones.get(@voyages[lane].buoys()) else 0
}
