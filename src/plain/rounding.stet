// Decides which buoys a boat has rounded, by the string rule.
//
// Think of the whole track as a string, pulled tight. Wherever the boat went through a gate and
// then straight back, the string slips off, and both crossings vanish. A buoy counts if its
// crossing is still there, on the required side, after those of all the earlier buoys.

part proofs/rounding

import ../course { Course, Crossing, Gate }
import ../geometry { Point }
import ./boat { Side }

pub type Roundings {
  pub readonly route: List<Crossing>,
  taut: List<Crossing> = [],
  counted: List<Size> = [],  // for each buoy that counts, where its crossing is in `taut`
  pub readonly history: ProofOnly<List<Crossing>> = proof_only([]),
}
  // The string is the whole track's, and has no slack.
  claim @taut == pulled_tight(@history)
  claim every at in 1..@taut.size { not undoes(@taut[at], @taut[at - 1]) }

  // Each buoy that counts is on the string, on its required side, and they're there in order.
  claim @counted.size <= @route.size
  claim every buoy, at in @counted { at < @taut.size and @taut[at] == @route[buoy] }
  claim every later in 0..@counted.size {
    every earlier in 0..later { @counted[earlier] < @counted[later] }
  }

  // No rounding is overlooked: a buoy counts at its first crossing after the buoy before it.
  claim every buoy in 0..@route.size {
    every at in 0..@taut.size {
      if buoy <= @counted.size
          and (buoy == 0 or @counted[buoy - 1] < at)
          and @taut[at] == @route[buoy] {
        buoy < @counted.size and @counted[buoy] <= at
      }
    }
  }

  // That's as many as are found by reading the string from its start.
  claim every end in 0..=@taut.size {
    matched(@route, @taut[..end]) == @counted.count(at => at < end)
  }

spec fn undoes(a: Crossing, b: Crossing) -> Bool { a.gate == b.gate and a.side != b.side }

// How many of a route's crossings a string has, in their order.
pub spec fn matched(route: [Crossing], string: [Crossing]) -> Int {
  newest = string.last() else return 0
  earlier = matched(route, string[..string.size - 1])
  if route.get(earlier) == newest { earlier + 1 } else { earlier }
}

pub spec fn pulled_tight(crossings: [Crossing]) -> [Crossing] {
  newest = crossings.last() else return []
  rest = pulled_tight(crossings[..crossings.size - 1])
  if rest.size > 0 and undoes(newest, rest[rest.size - 1]) {
    rest[..rest.size - 1]
  } else {
    rest + [newest]
  }
}

pub fn Roundings.new(course: Course) -> Roundings {
  claim result.count() == 0 and result.route == course.route and result.history == []

  Roundings { route: course.route }
}

// How many buoys count now. This falls again if the boat unwinds one.
pub fn Roundings.count(self) -> Size {
  claim result == matched(@route, pulled_tight(@history))

  @counted.size
}

pub fn Roundings.is_complete(self) -> Bool {
  claim result == (@count() == @route.size)
  claim if result {
    every buoy, needed in @route { @taut[@counted[buoy]] == needed }
  }

  @counted.size == @route.size
}

// The gates that a straight move of any length goes through, in order.
pub fn gates_met(course: Course, from: Point, to: Point) -> List<Crossing> {
  claim result == crossings(course.gates, from, to)
  claim never panics

  var met = List<Crossing>()
  for index, gate in course.gates {
    invariant met == crossings(course.gates[..index], from, to)

    side = passage(gate, from, to) else continue

    // One move can pass several gates, and only in their true order will the way back undo them.
    prove every other in met { other.gate < course.gates.size }
    later = met.find_where(other => is_met_first(gate, course.gates[other.gate], from, to))
    met.insert(later else met.size, Crossing { gate: index, side })
  }

  met
}

// How many of the gates that a move meets come before the finish line, which it has to cross.
pub fn count_before_finish(course: Course, met: [Crossing], from: Point, to: Point) -> Size {
  proved require met == crossings(course.gates, from, to)
  claim result <= met.size and met[..result] == crossings_to_finish(course, from, to)
  claim never panics

  met.find_where(one => is_met_after_finish(course, course.gates[one.gate], from, to)) else met.size
}

pub fn Roundings.extend(edit self, met: [Crossing]) {
  claim @history == old @history + met and @route == old @route
  claim never panics

  for crossing in met { @cross(crossing) }
}

fn Roundings.cross(edit self, crossing: Crossing) {
  claim @history == old @history + [crossing] and @route == old @route

  @history = proof_only(@history + [crossing])
  if @taut.last() is some(newest)
      and newest.gate == crossing.gate
      and newest.side != crossing.side {
    _ = @taut.pop()
    if @counted.last() == @taut.size { _ = @counted.pop() }
  } else {
    if @route.get(@counted.size) == crossing { @counted.push(@taut.size) }
    @taut.push(crossing)
  }
}

// This is positive for a point on the gate's left, and grows with its distance from the gate.
fn offset(gate: Gate, point: Point) -> Int {
  claim result.abs() < 1 << 41

  gate.outward.cross(gate.origin.to(point))
}

// If the move goes through the gate, this returns the side on which it leaves the buoy. A move over
// the buoy's very center passes inside it.
fn passage(gate: Gate, from: Point, to: Point) -> Side? {
  claim result == side_passed(gate, from, to)

  ends_left = offset(gate, to) > 0
  if (offset(gate, from) > 0) == ends_left { return none }

  // The sweep tells the gate from the other half of its line, behind the buoy.
  sweep = gate.origin.to(from).cross(gate.origin.to(to))
  proof sweep_tells_the_halves_apart(gate, from, to, sweep)
  if ends_left and sweep > 0 {
    :port
  } else if not ends_left and sweep < 0 {
    :starboard
  } else {
    none
  }
}

// Going back along a move always undoes it, so wiggling over a gate gains nothing.
pub proof fn going_back_undoes_a_passage(gate: Gate, from: Point, to: Point) {
  claim (passage(gate, from, to) == :port) == (passage(gate, to, from) == :starboard)
}

// Compares the fractions of the move at which it meets two gates.
fn is_met_first(a: Gate, b: Gate, from: Point, to: Point) -> Bool {
  claim result == comes_first(a, b, from, to)
  claim never panics

  i128(offset(a, from).abs()) * offset(b, to).abs()
    < i128(offset(b, from).abs()) * offset(a, to).abs()
}

// Whether a move has yet to change sides of a gate's line when it reaches the finish line.
fn is_met_after_finish(course: Course, gate: Gate, from: Point, to: Point) -> Bool {
  claim result == is_after_finish(course, gate, from, to)
  claim never panics

  (short, past) = (i128(course.short_of_finish(from)), i128(-course.short_of_finish(to)))
  at_line = past * offset(gate, from) + short * offset(gate, to)
  (at_line > 0) == (offset(gate, from) > 0)
}
