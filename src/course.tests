import ./samples { at, buoy, course_around, triangle, two_laps }

test "a gate points away from both of its legs, and laps share their gates" {
  course = two_laps()
  expect course.gates.map(gate => gate.outward.bearing()) == [0, 0x8000]
  expect course.route.map(crossing => crossing.gate) == [0, 1, 0, 1]
}

test "on a straight, the gate is on the side where the boats have to pass" {
  course = course_around([buoy(60, 40, :port), buoy(60, 50, :starboard), buoy(60, 80)])
  expect course.gates.map(gate => gate.outward.bearing()) == [0x4000, 0xc000, 0]
}

test "a course that can't be sailed or judged is refused" {
  line = Line { from: at(0, 0), to: at(101, 0) }
  expect Course(at(100, 100), line, [buoy(50, 50)], line) fails :line_ashore
  expect course_around([buoy(60, 80), buoy(0, 50)]) fails :buoy_ashore(1)
  expect course_around([buoy(60, 80), buoy(60, 80)]) fails :empty_leg(1)
  expect course_around([buoy(60, 80), buoy(10, 30)]) fails :finish_has_no_direction
  expect course_around([]) fails :finish_has_no_direction

  // The first buoy's gate runs north, through the third.
  expect course_around([buoy(60, 60), buoy(60, 15), buoy(60, 80)]) fails :tangled(0, 2)
}

test "a last leg from the middle of a slanting finish is refused, though that has to be rounded" {
  line = Line { from: at(45, 30), to: Point { x: 75_001, y: 40_000 } }
  expect Course(at(100, 100), line, [], line) fails :finish_has_no_direction

  buoys = [buoy(60, 80), Buoy { position: line.middle(), side: :port }]
  expect Course(at(100, 100), line, buoys, line) fails :finish_has_no_direction
}

test "gates only tangle if they meet on the water" {
  northeast = Gate { origin: at(10, 10), outward: direction(0x2000) }
  north = Gate { origin: at(50, 10), outward: direction(0) }
  south = Gate { origin: at(50, 10), outward: direction(0x8000) }
  expect northeast.meets(north, at(100, 100)) and north.meets(northeast, at(100, 100))
  expect not northeast.meets(north, at(100, 40))
  expect not northeast.meets(south, at(100, 100)) and not south.meets(northeast, at(100, 100))
}

// The demo's pond and start line.
fn demo_with(buoys: [Buoy], finish: Line) -> Course {
  Course(at(110, 100), demo_line, buoys, finish)
}

const demo_line = Line { from: at(48, 30), to: at(72, 30) }

test "a finish may reach the bank, and not a millimeter beyond" {
  buoys = [buoy(60, 80), buoy(20, 50), buoy(60, 14)]
  beyond = Line { from: at(48, 30), to: Point { x: 110_001, y: 30_000 } }
  expect demo_with(buoys, beyond) fails :line_ashore
  expect demo_with(buoys, Line { ..beyond, to: at(110, 30) }).finish.to == at(110, 30)
}

test "a course is refused if a later gate runs through an earlier buoy" {
  buoys = [buoy(60, 80), buoy(60, 14), buoy(60, 60), buoy(60, 14)]
  expect demo_with(buoys, demo_line) fails :tangled(0, 2)
}

// The points of a gate on a pond 5 m square, a half meter apart. It points along one of the eight
// points of the compass, so two such gates can only cross at these.
fn walk(gate: Gate) -> List<(Int, Int)> {
  points = List.filled_by(10, step => {
    (
      gate.origin.x + 500 * step * gate.outward.x.sign(),
      gate.origin.y + 500 * step * gate.outward.y.sign(),
    )
  })

  points.filter(((x, y)) => 0 <= x <= 5000 and 0 <= y <= 5000)
}

test "two buoys' gates meet exactly when they share a point of the pond, whichever comes first" {
  gates = List.filled_by(4 * 4 * 8, number => {
    Gate {
      origin: at(1 + number % 4, 1 + number / 4 % 4),
      outward: direction(u16(number / 16 * 0x2000)),
    }
  })

  for one in gates {
    for other in gates.filter(gate => gate.origin != one.origin) {
      points = walk(other)
      expect one.meets(other, at(5, 5)) == walk(one).any(point => points.has(point))
    }
  }
}

test "the fleet is spread evenly along the start, facing the first buoy" {
  course = triangle()
  expect List.filled_by(3, slot => course.berth(slot, 3)) == [at(50, 30), at(60, 30), at(70, 30)]
  expect course.first_heading() == 0
}

test "the finish is crossed only between its ends, and from the last leg's side" {
  course = triangle()
  expect course.finish_crossing(at(60, 29), at(60, 33)) == 250
  expect course.finish_crossing(at(75, 29), at(75, 30)) == 1000
  expect course.finish_crossing(at(60, 33), at(60, 29)) is none
  expect course.finish_crossing(at(76, 29), at(76, 33)) is none
  expect course.finish_crossing(at(60, 20), at(60, 29)) is none
}

test "any layout is accepted or refused, without a panic" (
  start: Line,
  buoys: List<Buoy>,
  finish: Line,
) {
  course = Course(at(10_000, 10_000), start, buoys, finish) catch _ { return }
  expect course.route.map(crossing => crossing.side) == buoys.map(each_buoy => each_buoy.side)
}
