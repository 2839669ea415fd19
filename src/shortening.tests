import random
import ./course { Buoy, Course, Line }
import ./geometry { Point, max_coordinate }
import ./plain/boat { Helm, Side }
import ./plain/rules { Ruling }
import ./plain/umpire { penalty_for }
import ./plain/voyage { Voyage }
import ./replay { expect_shorter_track }
import ./samples { at, buoy }

fn track_through(points: [(Int, Int)]) -> List<Fix> {
  List.filled_by(points.size, tick => {
    position = Point { x: points[tick].0, y: points[tick].1 }
    Fix { tick, position, heading: u16.wrap(tick), vane: 0, helm: Helm { rudder: 0, winch: 0 } }
  })
}

// Its lines are in a corner that these tests' tracks keep away from, and it has no buoys.
fn open_water() -> Course {
  start = Line { from: at(9000, 20), to: at(9010, 20) }
  Course(at(10_000, 10_000), start, [], Line { from: at(9000, 10), to: at(9010, 10) })
}

fn kept_ticks(points: [(Int, Int)], tolerance: Tolerance) -> List<Int> {
  shorten_tracks(open_water(), [track_through(points)], [], tolerance)[0].map(fix => fix.tick)
}

test "a steady run needs only its ends, however long it is" {
  ticks = each(1, 2, 3, 100, 4097)
  expect kept_ticks(List.filled_by(ticks + 1, tick => (7 * tick, 3 * tick)), 1) == [0, ticks]
  expect kept_ticks([(5, 5)], 1) == [0]
}

test "a replay may miss by exactly the tolerance, measured in a straight line" {
  expect kept_ticks([(0, 0), (30, 40), (0, 0)], 50) == [0, 2]
  expect kept_ticks([(0, 0), (30, 40), (0, 0)], 49) == [0, 1, 2]
}

test "a replay's position isn't rounded" {
  // It misses by 10.5 mm.
  expect kept_ticks([(0, 0), (each(0, 21), 0), (21, 0)], 10) == [0, 1, 2]
}

test "a boat that stops on a straight line keeps the fix where it stopped" {
  expect kept_ticks(List.filled_by(21, tick => (100 * min(tick, 10), 0)), 1) == [0, 10, 20]
}

test "a track may cross the largest pond in a tick" {
  far = max_coordinate
  points = List.filled(5000, (0, 0)) + List.filled(5000, (far, far))
  expect kept_ticks(points, 10_000) == [0, 4999, 5000, 9999]
}

test "both boats in a foul keep its fix and the next, once, and no other boat does" {
  tracks = List.filled(4, track_through(List.filled(11, (0, 0))))
  ruling = Ruling { rule: :port_tack, priority: :first }
  fouls = [
    penalty_for(ruling, 0, 1, 1),
    penalty_for(ruling, 0, 1, 4),
    penalty_for(ruling, 1, 2, 4),
    penalty_for(ruling, 0, 2, 10),
  ]

  expect shorten_tracks(open_water(), tracks, fouls, 10_000)
      .map(track => track.map(fix => fix.tick))
    == [[0, 1, 2, 4, 5, 10], [0, 1, 2, 4, 5, 10], [0, 4, 5, 10], [0, 10]]
}

test "any wandering track is replayed within any tolerance" (seed: u32) {
  var rng = random.new(seed), points = List<(Int, Int)>()
  var x = 5_000_000, y = 5_000_000, east = 0, north = 0
  (swerve, steadiness) = (1 << rng.below(10), rng.float())
  for _ in 0..rng.between(1, 400) {
    if not rng.chance(steadiness) {
      east = rng.between(-swerve, swerve)
      north = rng.between(-swerve, swerve)
    }

    x += east
    y += north
    points.push((x, y))
  }

  (whole, tolerance) = (track_through(points), rng.between(1, [3, 300, 10_000][rng.below(3)]))
  expect_shorter_track(
    open_water(),
    shorten_tracks(open_water(), [whole], [], tolerance)[0],
    whole,
    tolerance,
  )
}

// It steps about on a grid, so it often runs over a buoy, along a gate or past the line's end.
test "any track among close buoys earns as much when it's shortened" (seed: u32) {
  var rng = random.new(seed)
  line = Line { from: at(3, 3), to: at(6, 3) }
  (top, bottom) = (buoy(4, 5), buoy(4, 1, Side.all[rng.below(2)]))
  layouts: List<List<Buoy>> = [[], [top], [top, bottom, top]]
  course = Course(at(8, 8), Line { from: at(3, 4), to: at(5, 4) }, layouts[rng.below(3)], line)

  var voyage = Voyage(course), position = at(4, 4), points: List<(Int, Int)> = [(4000, 4000)]
  for tick in 1..rng.between(2, 400) {
    next = Point {
      x: (position.x + 500 * rng.between(-2, 2)).clamp(0, 8000),
      y: (position.y + 500 * rng.between(-2, 2)).clamp(0, 8000),
    }

    voyage.follow(course, position, next, tick)
    points.push((next.x, next.y))
    position = next
    if not voyage.is_racing() { break }
  }

  (whole, tolerance) = (track_through(points), rng.between(500, 10_000))
  expect_shorter_track(course, shorten_tracks(course, [whole], [], tolerance)[0], whole, tolerance)
}

test "a shortcut doesn't cross a finish line that its boat sailed around" {
  line = Line { from: at(4, 3), to: at(6, 3) }
  course = Course(at(10, 10), Line { from: at(4, 6), to: at(6, 6) }, [], line)
  whole = track_through([(5000, 6000), (7000, 4000), (7000, 2000), (5000, 0)])
  expect shorten_tracks(course, [whole], [], 10_000)[0].map(fix => fix.tick) == [0, 2, 3]
}
