// The pond, the lines and the buoys.
//
// Each buoy has a gate: a ray that runs from it to the bank, on the outside of the course's bend.
// A boat can't round the buoy without crossing that ray, however wide it goes.

part proofs/course

import ./geometry { Angle, Point, Vector, direction, max_coordinate, quarter_turn, turn_between }
import ./plain/boat { Side }

pub data Line { from: Point, to: Point }

// The side is the boat's side on which the buoy has to be left.
pub data Buoy { position: Point, side: Side }

pub data Gate { origin: Point, outward: Vector }
  where -0x8000 <= outward.x <= 0x8000 and -0x8000 <= outward.y <= 0x8000

// A passage through a gate, with the side on which that left the gate's buoy.
pub data Crossing { gate: Size, side: Side }

pub type Course {
  pub readonly far_corner: Point,  // The pond runs from (0, 0) to here.
  pub readonly start: Line,
  pub readonly buoys: List<Buoy>,
  pub readonly finish: Line,
  internal readonly gates: List<Gate>,  // Laps share their gates, so there may be fewer than buoys.
  internal readonly route: List<Crossing>,  // the crossing that rounds each buoy
}
  claim @route.size <= @buoys.size
  claim every crossing in @route { crossing.gate < @gates.size }

// The numbers are positions in the list of buoys.
pub type BadCourse =
  | line_ashore
  | buoy_ashore(Size)
  | empty_leg(Size)
  | finish_has_no_direction
  | tangled(Size, Size)

BadCourse is Shown {
  fn text(self) -> Text {
    match self {
      :line_ashore => "the start or the finish goes beyond the pond"
      :buoy_ashore(buoy) => "buoy {buoy} has no water on one side"
      :empty_leg(buoy) => "the leg to buoy {buoy} has no length"
      :finish_has_no_direction => "the last leg has to come from one side of the finish line"
      :tangled(first, second) => "the gates of buoys {first} and {second} meet"
    }
  }
}

pub fn Line.middle(self) -> Point { Point { x: (@from.x + @to.x) / 2, y: (@from.y + @to.y) / 2 } }

// This is positive for a point on the line's left, and grows with its distance from the line.
fn Line.offset(self, point: Point) -> Int { @from.to(@to).cross(@from.to(point)) }

// The distance from a point to the nearest part of the line, ends included, rounded down.
internal fn Line.distance_to(self, point: Point) -> Int {
  claim @is_at_distance(point, result)
  claim never panics

  run = @from.to(@to)
  (along, scale) = (run.dot(@from.to(point)), run.length_squared())
  if along <= 0 or along >= scale {
    (near, far) = if along <= 0 { (@from, @to) } else { (@to, @from) }
    distance = near.to(point).length_squared().isqrt()
    proof an_end_is_nearest(Line { from: near, to: far }, point, distance)
    return distance
  }

  // The offset is the distance across, times the line's length.
  across = i128(@offset(point))
  proof a_side_is_no_longer(@from.to(point).length_squared(), scale, along, @offset(point))
  distance = Int(across * across / scale).isqrt()
  proof across_is_nearest(self, point, distance)
  distance
}

// Points are rounded, so this allows for half a millimeter east or west, and north or south.
fn Line.is_in_line_with(self, point: Point) -> Bool {
  along = @from.to(@to)
  2 * @offset(point).abs() <= along.x.abs() + along.y.abs()
}

// A buoy that's rounded on each lap is listed once for each.
pub fn Course.new(far_corner: Point, start: Line, buoys: [Buoy], finish: Line) -> Course
    fails BadCourse {
  // The route has a crossing for each buoy, of a gate that starts there, on the required side.
  claim if succeeds {
    result.buoys == buoys and result.route.size == buoys.size and result.has_a_gate_for(buoys)
  }

  claim if succeeds { result.has_a_way_to_sail() }
  claim if succeeds {
    result.far_corner == far_corner and result.start == start and result.finish == finish
  }

  // It's refused for a line just when the start or the finish goes beyond the pond.
  claim (fails :line_ashore) == not (start.is_afloat(far_corner) and finish.is_afloat(far_corner))
  claim never panics
  claim terminates

  for end in [start.from, start.to, finish.from, finish.to] {
    if end.x > far_corner.x or end.y > far_corner.y { fail :line_ashore }
  }

  var course = Course { far_corner, start, buoys, finish, gates: [], route: [] }
  proof a_middle_is_close(finish, start)
  proof a_middle_is_close(finish, finish)
  if finish.is_in_line_with(course.leg_start(buoys.size)) { fail :finish_has_no_direction }

  for at, buoy in buoys {
    Point { x, y } = buoy.position
    if not (0 < x < far_corner.x and 0 < y < far_corner.y) { fail :buoy_ashore(at) }
    if buoy.position == course.leg_start(at) { fail :empty_leg(at) }
  }

  for at, buoy in buoys {
    course.add_gate(gate_of(course.leg_start(at), buoy, course.leg_end(at + 1)), buoy.side)
  }

  course
}

// Leg n ends at buoy n, and the last one at the finish.
fn Course.leg_start(self, leg: Size) -> Point {
  if leg == 0 { @start.middle() } else { @buoys[leg - 1].position }
}

internal fn Course.leg_end(self, leg: Size) -> Point {
  if leg == @buoys.size { @finish.middle() } else { @buoys[leg].position }
}

fn gate_of(previous: Point, buoy: Buoy, next: Point) -> Gate {
  (inbound, outbound) = (previous.to(buoy.position), buoy.position.to(next))
  half_bend = u16(Int(turn_between(inbound.bearing(), outbound.bearing())).abs() / 2)

  // Where the course runs straight on or straight back, only the buoy says which way it bends.
  bend = inbound.cross(outbound)
  outward: Angle = if bend > 0 or (bend == 0 and buoy.side is :port) {
    inbound.bearing() -% half_bend +% quarter_turn
  } else {
    inbound.bearing() +% half_bend -% quarter_turn
  }

  Gate { origin: buoy.position, outward: direction(outward) }
}

fn Course.add_gate(edit self, gate: Gate, side: Side) fails BadCourse {
  proved require @route.size < @buoys.size

  // A boat could circle the point where two gates meet, and so pass both without rounding a buoy.
  if @route.find_where(earlier => @gates[earlier.gate].meets(gate, @far_corner)) is some(other) {
    fail :tangled(other, @route.size)
  }

  index = @gates.find(gate) else @gates.size
  if index == @gates.size { @gates.push(gate) }
  @route.push(Crossing { gate: index, side })
}

// Whether the gates of two different buoys share a point that a boat could reach.
fn Gate.meets(self, other: Gate, far_corner: Point) -> Bool {
  if @origin == other.origin { return false }

  apart = @origin.to(other.origin)
  spread = @outward.cross(other.outward)
  if spread == 0 {
    is_in_line = apart.cross(@outward) == 0
    return is_in_line and (apart.dot(@outward) > 0 or apart.dot(other.outward) < 0)
  }

  // Each of these, divided by the spread, says how far along one gate the two lines meet.
  (along, along_other) = (apart.cross(other.outward), apart.cross(@outward))
  if along.sign() == -spread.sign() or along_other.sign() == -spread.sign() { return false }

  x = @origin.x + @outward.x * along / spread
  y = @origin.y + @outward.y * along / spread
  0 <= x <= far_corner.x and 0 <= y <= far_corner.y
}

// The largest pond's diagonal has room for this many.
pub const largest_fleet = 7071

// Where a boat starts. The fleet is spread evenly along the line, beginning at its `from` end.
internal fn Course.berth(self, slot: Size, fleet_size: Size) -> Point {
  require slot < fleet_size <= largest_fleet
  claim never panics

  (done, left) = (2 * slot + 1, 2 * (fleet_size - slot) - 1)
  Point {
    x: (@start.from.x * left + @start.to.x * done) / (2 * fleet_size),
    y: (@start.from.y * left + @start.to.y * done) / (2 * fleet_size),
  }
}

internal fn Course.berths(self, fleet_size: Size) -> List<Point> {
  require fleet_size <= largest_fleet
  claim result.size == fleet_size
  claim never panics

  List.filled_by(fleet_size, slot => @berth(slot, fleet_size))
}

internal fn Course.first_heading(self) -> Angle { @leg_start(0).to(@leg_end(0)).bearing() }

// This is 1 if the last leg comes from the finish line's left, and otherwise -1.
internal fn Course.last_leg_side(self) -> Int { @finish.offset(@leg_start(@buoys.size)).sign() }

// This is positive on the last leg's side of the finish line, and grows with the distance from it.
internal fn Course.short_of_finish(self, point: Point) -> Int {
  @finish.offset(point) * @last_leg_side()
}

// If a move reaches the finish line between its ends, coming from the side of the last leg, this
// returns how far through the move that was, in thousandths.
internal fn Course.finish_crossing(self, from: Point, to: Point) -> Int? {
  spec short = @short_of_finish(from)
  spec past = -@short_of_finish(to)
  claim (result is not none) == (short > 0 and past >= 0 and @finish.spans(from, to, short, past))
  claim if result is some(part) {
    part * (short + past) <= 1000 * short < (part + 1) * (short + past)
  }

  (before, after) = (@short_of_finish(from), @short_of_finish(to))
  if before <= 0 or after > 0 { return none }

  move = Line { from, to }
  proof a_move_parts_the_ends(@finish, move, @last_leg_side(), before, -after)
  if move.offset(@finish.from).sign() == move.offset(@finish.to).sign() { return none }
  before * 1000 / (before - after)
}
