import random
import ../course { Line }
import ../samples { at, buoy }
import ./boat { Side }

// On this grid, tracks often meet a gate and the finish line at the same point.
type Cell = Int where 0 <= it <= 10

// Sails through the waypoints, with each leg cut into equal moves. Returns the leg, from 1, on
// which it finishes.
fn finishing_leg(course: Course, waypoints: [Point], moves: Int) -> Int? {
  var voyage = Voyage(course), position = waypoints[0]
  for leg in 1..waypoints.size {
    whole = waypoints[leg - 1].to(waypoints[leg])
    for _ in 0..moves {
      next = Point { x: position.x + whole.x / moves, y: position.y + whole.y / moves }
      voyage.follow(course, position, next, leg)
      if not voyage.is_racing() { return leg }
      position = next
    }
  }

  none
}

test "whether a track finishes doesn't depend on where its ticks fall" (cells: List<(Cell, Cell)>) {
  // The finish slants across the last gate, on one side of the pond or the other.
  (side, west, east) = each((Side.starboard, 20, 60), (Side.port, 60, 20))
  start = Line { from: at(40, 90), to: at(60, 90) }
  finish = Line { from: at(0, west), to: at(100, east) }
  course = Course(at(100, 100), start, [buoy(50, 50, side)], finish)

  waypoints = [at(50, 90)] + cells.map(((x, y)) => at(10 * x, 10 * y))
  expect finishing_leg(course, waypoints, 1) == finishing_leg(course, waypoints, 100)
}

// It closes in on the nearest point by thirds, in floats.
fn distance_by_search(line: Line, point: Point) -> F64 {
  var low = 0.0, high = 1.0, nearest = 0.0
  for _ in 0..100 {
    parts = [(2.0 * low + high) / 3.0, (low + 2.0 * high) / 3.0]
    gaps = parts.map(part => {
      x = F64(line.from.x - point.x) + part * F64(line.to.x - line.from.x)
      y = F64(line.from.y - point.y) + part * F64(line.to.y - line.from.y)
      (x * x + y * y).sqrt()
    })

    if gaps[0] < gaps[1] { high = parts[1] } else { low = parts[0] }
    nearest = min(gaps[0], gaps[1])
  }

  nearest
}

test "with every buoy, the distance left is to the nearest point of any finish line" (seed: u32) {
  var rng = random.new(seed)
  size = [10, 60_000, 10_000_000][rng.below(3)]
  spots = List.filled_by(4, _ => Point { x: rng.between(0, size), y: rng.between(0, size) })
  (start, finish) = (Line { from: spots[0], to: spots[0] }, Line { from: spots[1], to: spots[2] })
  course = Course(Point { x: size, y: size }, start, [], finish) catch _ { return }

  :unfinished(progress) = Voyage(course).outcome(course, spots[3], 0s) else panic("it hasn't moved")
  expect -0.000_001 < distance_by_search(finish, spots[3]) - F64(progress.distance_left) < 1.0
}
