import math { pi, tau }
import random
import ../course { Buoy, Line }
import ../geometry { rounded }
import ../samples { at, buoy, course_around, triangle, two_laps }

fn trace_track(course: Course, track: [Point]) -> Roundings {
  var roundings = Roundings(course)
  for step in 1..track.size {
    roundings.extend(gates_met(course, track[step - 1], track[step]))
  }

  roundings
}

// Sails from the start through the waypoints, which are in meters.
fn counted(course: Course, waypoints: [(Int, Int)]) -> Int {
  trace_track(course, [at(60, 30)] + waypoints.map(((x, y)) => at(x, y))).count()
}

const around_top: List<(Int, Int)> = [(62, 82), (58, 82)]
const around_wing: List<(Int, Int)> = [(23, 52), (23, 48)]
const around_bottom: List<(Int, Int)> = [(57, 12), (63, 12)]

test "buoys count as they're rounded, however widely" {
  expect counted(triangle(), around_top) == 1
  expect counted(triangle(), around_top + around_wing + around_bottom) == 3
  expect counted(triangle(), [(99, 99), (1, 99), (1, 1), (99, 1)]) == 3
}

test "cutting inside a buoy, even by a millimeter or over its center, doesn't count" {
  for (y, count) in [(79_999, 0), (80_000, 0), (80_001, 1)] {
    track = [Point { x: 62_000, y }, Point { x: 58_000, y }]
    expect trace_track(two_laps(), track).count() == count
  }
}

test "a buoy that's skipped stops the later ones from counting" {
  expect counted(triangle(), around_wing + around_bottom) == 0
  expect counted(triangle(), around_wing + [(60, 50)] + around_top) == 1
}

test "a rounding on the wrong side has to be unwound first" {
  wrong_way = around_top.reversed()
  expect counted(two_laps(), wrong_way) == 0
  expect counted(two_laps(), wrong_way + around_top) == 0
  expect counted(two_laps(), wrong_way + around_top + [(60, 70)] + around_top) == 1
}

test "poking through a gate and turning back counts for nothing" {
  expect counted(triangle(), around_top + [(62, 82), (62, 70)] + around_wing + around_bottom) == 0
}

test "circling one buoy doesn't make two laps, and doesn't spoil one" {
  twice = around_top + [(60, 70)] + around_top
  expect counted(two_laps(), twice) == 1
  expect counted(two_laps(), twice + around_bottom + around_top + around_bottom) == 4
}

test "a wrong turn on the second lap doesn't undo the first" {
  expect counted(two_laps(), around_top + around_bottom + around_top.reversed()) == 2
}

test "a buoy can be left to port on one lap and to starboard on the next" {
  course = course_around([buoy(60, 80), buoy(60, 15), buoy(60, 80, :starboard)])
  expect counted(course, around_top + around_bottom + around_top.reversed()) == 3
  expect counted(course, around_top + around_bottom + around_top) == 2
}

// The top and bottom buoys each have two gates here, as their legs differ from lap to lap.
fn triangle_then_lap() -> Course {
  course_around([buoy(60, 80), buoy(25, 50), buoy(60, 15), buoy(60, 80), buoy(60, 15)])
}

// On this grid, tracks often run exactly over a buoy or along a gate.
type Cell = Int where 0 <= it <= 20

fn on_grid(cells: [(Cell, Cell)]) -> List<Point> { cells.map(((x, y)) => at(5 * x, 5 * y)) }

test "retracing any track unwinds it all" (cells: List<(Cell, Cell)>) {
  track = on_grid(cells)
  roundings = trace_track(triangle_then_lap(), track + track.reversed())
  expect roundings.count() == 0 and roundings.taut.is_empty()
}

test "long moves give the same string as short ones" (cells: List<(Cell, Cell)>) {
  track = on_grid(cells)
  var fine = List<Point>()
  for step in 1..track.size {
    move = track[step - 1].to(track[step])
    for part in 0..=100 {
      fine.push(Point {
        x: track[step - 1].x + move.x * part / 100,
        y: track[step - 1].y + move.y * part / 100,
      })
    }
  }

  expect trace_track(triangle_then_lap(), fine).taut == trace_track(triangle_then_lap(), track).taut
}

// The plain version knows nothing of gates. It adds up the angle that a closed track turns through,
// as seen from the buoy. The waypoints are moved off the grid so that no move runs over the buoy.
test "a buoy counts exactly when a closed track winds around it" (cells: List<(Cell, Cell)>) {
  side = each(Side.all)
  waypoints = on_grid(cells).map(point => Point { x: point.x + 1, y: point.y + 317 })
  home = Point { x: 60_001, y: 30_317 }
  track = [home] + waypoints + [home]
  angles = track.map(point => F64(point.y - 55_000).atan2(F64(point.x - 50_000)))

  var turned = 0.0
  for step in 1..angles.size {
    change = angles[step] - angles[step - 1]
    turned += if change > pi { change - tau } else if change < -pi { change + tau } else { change }
  }

  turns = rounded(turned / tau) * if side is :port { 1 } else { -1 }
  expect trace_track(course_around([buoy(50, 55, side)]), track).count() == Int(turns >= 1)
}

// Up to six buoys, anywhere and on either side, of which some are rounded more than once.
fn any_course(edit rng: random.Rng) -> Course {
  loop {
    var spots = List<Point>(), buoys = List<Buoy>()
    for _ in 0..8 {
      spots.push(Point { x: rng.between(1000, 99_000), y: rng.between(1000, 99_000) })
    }

    for _ in 0..rng.between(1, 6) {
      buoys.push(Buoy { position: spots[rng.below(4)], side: Side.all[rng.below(2)] })
    }

    (start, finish) = (Line { from: spots[4], to: spots[5] }, Line { from: spots[6], to: spots[7] })
    return Course(at(100, 100), start, buoys, finish) catch _ { continue }
  }
}

// A track that hugs each buoy on the side that's given, as a string would. It knows nothing of
// gates. A string only touches a buoy if it goes at least half of the way around it.
fn hugging(course: Course, sides: [Side]) -> List<Point> {
  marks = [course.start.middle()] + course.buoys.map(one => one.position) + [course.finish.middle()]
  var track: List<Point> = [marks[0]]
  for leg, side in sides {
    center = marks[leg + 1]
    (back, on) = (center.to(marks[leg]), center.to(marks[leg + 2]))
    (first, last) = (F64(back.y).atan2(F64(back.x)), F64(on.y).atan2(F64(on.x)))
    sense = if side is :port { 1.0 } else { -1.0 }
    var sweep = sense * (last - first)
    while sweep < pi { sweep += tau }

    for step in 0..=24 {
      angle = first + sense * sweep * F64(step) / 24.0
      (x, y) = (rounded(20.0 * angle.cos()), rounded(20.0 * angle.sin()))
      track.push(Point { x: center.x + x, y: center.y + y })
    }
  }

  track + [marks[marks.size - 1]]
}

test "on any course, every buoy counts if each is rounded on its side, and not otherwise" (
  seed: u32,
) {
  var rng = random.new(seed)
  course = any_course(edit rng)
  var sides = course.buoys.map(one => one.side)
  expect trace_track(course, hugging(course, sides)).count() == sides.size

  wrong = rng.below(sides.size)
  sides[wrong] = if sides[wrong] is :port { :starboard } else { :port }
  expect trace_track(course, hugging(course, sides)).count() < sides.size
}

// Wherever on a gate a boat crosses it, it has sailed at least as far as by way of the buoy.
test "on any course, a gate halves the outside of its buoy's bend" (seed: u32) {
  var rng = random.new(seed)
  course = any_course(edit rng)
  for leg, crossing in course.route {
    gate = course.gates[crossing.gate]
    previous = if leg == 0 { course.start.middle() } else { course.buoys[leg - 1].position }
    heading = F64(gate.outward.y).atan2(F64(gate.outward.x))
    var angles = List<F64>()
    for mark in [previous, course.leg_end(leg + 1)] {
      toward = gate.origin.to(mark)
      angles.push(F64(toward.y).atan2(F64(toward.x)) - heading)
    }

    // The legs mirror each other in the gate, to within a degree, and neither runs along it.
    expect (angles[0] + angles[1]).cos() > (1.0).to_radians().cos()
    expect angles.all(angle => angle.cos() < 0.01)
  }
}
