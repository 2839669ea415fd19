// Which gates a move crosses, worked out from where it meets their lines.

part of rounding

// How far a point is to the left of a gate's line, and how far along it from the buoy. Both are
// multiplied by the length of `outward`.
pub spec fn left_of(gate: Gate, point: Point) -> Int {
  gate.outward.x * (point.y - gate.origin.y) - gate.outward.y * (point.x - gate.origin.x)
}

spec fn out_along(gate: Gate, point: Point) -> Int {
  gate.outward.x * (point.x - gate.origin.x) + gate.outward.y * (point.y - gate.origin.y)
}

// A move goes through a gate if it changes sides of the gate's line, at a point beyond the buoy.
// That point is a mean of the move's ends, with each weighted by the other's distance from the
// line.
spec fn side_passed(gate: Gate, from: Point, to: Point) -> Side? {
  claim if result is not none { (left_of(gate, from) > 0) != (left_of(gate, to) > 0) }

  (before, after) = (left_of(gate, from), left_of(gate, to))
  is_beyond = after.abs() * out_along(gate, from) + before.abs() * out_along(gate, to) > 0
  if (before > 0) == (after > 0) or not is_beyond { return none }
  if after > 0 { :port } else { :starboard }
}

proof fn sweep_tells_the_halves_apart(gate: Gate, from: Point, to: Point, sweep: Int) {
  require sweep
    == (from.x - gate.origin.x) * (to.y - gate.origin.y)
      - (from.y - gate.origin.y) * (to.x - gate.origin.x)
  require (left_of(gate, from) > 0) != (left_of(gate, to) > 0)
  claim (side_passed(gate, from, to) is not none)
    == if left_of(gate, to) > 0 { sweep > 0 } else { sweep < 0 }

  (before, after) = (left_of(gate, from), left_of(gate, to))
  scale = gate.outward.x * gate.outward.x + gate.outward.y * gate.outward.y
  prove after * out_along(gate, from) - before * out_along(gate, to) == scale * sweep
}

// Whether a move meets one gate's line nearer to its start than it meets another's.
spec fn comes_first(a: Gate, b: Gate, from: Point, to: Point) -> Bool {
  (to_a, to_b) = (left_of(a, from).abs(), left_of(b, from).abs())
  to_a * (to_b + left_of(b, to).abs()) < to_b * (to_a + left_of(a, to).abs())
}

pub spec fn crossings(gates: [Gate], from: Point, to: Point) -> [Crossing] {
  require gates.size <= 1 << 48

  // It has each gate that the move goes through, once, with the side on which that leaves its buoy.
  claim result.all_distinct(crossing => crossing.gate)
  claim every crossing in result {
    crossing.gate < gates.size and side_passed(gates[crossing.gate], from, to) == crossing.side
  }

  claim every at, gate in gates {
    side_passed(gate, from, to) is none or result.any(crossing => crossing.gate == at)
  }

  // They're in the order in which the boat meets them.
  claim every at in 1..result.size {
    not comes_first(gates[result[at].gate], gates[result[at - 1].gate], from, to)
  }

  gate = gates.last() else return []
  met = crossings(gates[..gates.size - 1], from, to)
  side = side_passed(gate, from, to) else return met
  at = met.find_where(other => comes_first(gate, gates[other.gate], from, to)) else met.size
  met[..at] + [Crossing { gate: gates.size - 1, side }] + met[at..]
}

// Whether a move is still on its first side of a gate's line at the point where it reaches the
// finish line. That point is a mean of the move's ends, as in `side_passed`.
spec fn is_after_finish(course: Course, gate: Gate, from: Point, to: Point) -> Bool {
  (short, past) = (course.short_of_finish(from), -course.short_of_finish(to))
  (past * left_of(gate, from) + short * left_of(gate, to) > 0) == (left_of(gate, from) > 0)
}

// The crossings that a move has made by the time that it reaches the finish line.
pub spec fn crossings_to_finish(course: Course, from: Point, to: Point) -> [Crossing] {
  met = crossings(course.gates, from, to)
  late = met.find_where(one => is_after_finish(course, course.gates[one.gate], from, to))
  met[..late else met.size]
}
