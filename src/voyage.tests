import ./boat { Side }
import ./course { Line }
import ./samples { at, buoy }

// On this grid, tracks often meet a gate and the finish line at the same point.
type Cell = Int where 0 <= it <= 10

// Sails through the waypoints, with each leg cut into equal moves. Returns the leg, from 1, on
// which it finishes.
fn finishing_leg(course: Course, waypoints: [Point], moves: Int) -> Int? {
  var voyage = Voyage(course), position = waypoints[0]
  for leg in 1..waypoints.size {
    whole = waypoints[leg - 1].to(waypoints[leg])
    for _ in 0..moves {
      next = Point { x: position.x + whole.x / moves, y: position.y + whole.y / moves }
      voyage.follow(course, position, next, leg)
      if not voyage.is_racing() { return leg }
      position = next
    }
  }

  none
}

test "whether a track finishes doesn't depend on where its ticks fall" (cells: List<(Cell, Cell)>) {
  // The finish slants across the last gate, on one side of the pond or the other.
  (side, west, east) = each((Side.starboard, 20, 60), (Side.port, 60, 20))
  start = Line { from: at(40, 90), to: at(60, 90) }
  finish = Line { from: at(0, west), to: at(100, east) }
  course = Course(at(100, 100), start, [buoy(50, 50, side)], finish)

  waypoints = [at(50, 90)] + cells.map(((x, y)) => at(10 * x, 10 * y))
  expect finishing_leg(course, waypoints, 1) == finishing_leg(course, waypoints, 100)
}
