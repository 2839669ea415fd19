// What holds of a course that's accepted, and where a move meets its finish line.

part of course

spec fn Course.has_a_gate_for(self, buoys: [Buoy]) -> Bool {
  every at, buoy in buoys {
    @route.get(at) is some(crossing)
      and crossing.side == buoy.side
      and @gates.get(crossing.gate)?.origin == buoy.position
  }
}

// Each leg has some length, and the last comes from the side that boats have to finish from. With
// no buoys it comes from the start's exact middle, which is the mean of its ends.
spec fn Course.has_a_way_to_sail(self) -> Bool {
  (every leg in 0..=@buoys.size { @leg_start(leg) != @leg_end(leg) })
    and if @buoys.last() is some(buoy) {
      @short_of_finish(buoy.position) > 0
    } else {
      @short_of_finish(@start.from) + @short_of_finish(@start.to) > 0
    }
}

// `is_in_line_with` allows enough for rounding the middle of any line.
proof fn a_middle_is_close(line: Line, other: Line) {
  spec along = line.from.to(line.to)
  claim (2 * line.offset(other.middle()) - line.offset(other.from) - line.offset(other.to)).abs()
    <= along.x.abs() + along.y.abs()
}

// Whether a move meets this line between its ends. The meeting point is a mean of the move's ends,
// with each weighted by the other's distance from the line.
spec fn Line.spans(self, from: Point, to: Point, short: Int, past: Int) -> Bool {
  (x, y) = (@to.x - @from.x, @to.y - @from.y)
  along = past * (x * (from.x - @from.x) + y * (from.y - @from.y))
    + short * (x * (to.x - @from.x) + y * (to.y - @from.y))
  0 <= along <= (short + past) * (x * x + y * y)
}

// That's so just when the move doesn't have both of the line's ends on one side.
proof fn a_move_parts_the_ends(line: Line, move: Line, side: Int, short: Int, past: Int) {
  require side == 1 or side == -1, short > 0, past >= 0
  require short == line.offset(move.from) * side, past == -line.offset(move.to) * side
  claim line.spans(move.from, move.to, short, past)
    == (move.offset(line.from).sign() != move.offset(line.to).sign())

  (x, y) = (line.to.x - line.from.x, line.to.y - line.from.y)
  (first, second) = (move.offset(line.from), move.offset(line.to))
  near = x * (move.from.x - line.from.x) + y * (move.from.y - line.from.y)
  far = x * (move.to.x - line.from.x) + y * (move.to.y - line.from.y)
  (along, scale) = (past * near + short * far, x * x + y * y)

  // So `along` is a multiple of how far the line's first end is from the move.
  prove line.offset(move.to) * near - line.offset(move.from) * far == scale * first
  if side == 1 {
    zero_is_between(first, second, short + past, scale, along)
  } else {
    zero_is_between(-first, -second, short + past, scale, along)
  }
}

proof fn zero_is_between(low: Int, high: Int, width: Int, scale: Int, along: Int) {
  require scale > 0, width > 0, width == high - low, along == -low * scale
  claim (0 <= along <= width * scale) == (low <= 0 <= high)
}

// All of it is on the pond, or along the bank.
spec fn Line.is_afloat(self, far_corner: Point) -> Bool {
  max(@from.x, @to.x) <= far_corner.x and max(@from.y, @to.y) <= far_corner.y
}

// The distance from a point to the nearest part of this line, ends included, rounded down. Each
// part is a mean of the ends, with some weights.
pub spec fn Line.is_at_distance(self, point: Point, distance: Int) -> Bool {
  opaque

  distance >= 0 and @is_no_nearer_than(point, distance) and any a: Size {
    any b: Size {
      @gap_squared(point, a, b) < squared((distance + 1) * (a + b))
    }
  }
}

spec fn Line.is_no_nearer_than(self, point: Point, distance: Int) -> Bool {
  every a: Size {
    every b: Size { @gap_squared(point, a, b) >= squared(distance * (a + b)) }
  }
}

// The gap is from a point to one part of the line, and is multiplied by the sum of the weights.
spec fn Line.gap_squared(self, point: Point, a: Int, b: Int) -> Int {
  squared(a * (point.x - @from.x) + b * (point.x - @to.x))
    + squared(a * (point.y - @from.y) + b * (point.y - @to.y))
}

spec fn squared(n: Int) -> Int { n * n }

// From beyond the line's first end, that end is the nearest part. The same goes for the other.
proof fn an_end_is_nearest(line: Line, point: Point, distance: Int) {
  spec run = line.from.to(line.to)
  spec offset = line.from.to(point)

  require distance >= 0, run.dot(offset) <= 0
  require squared(distance) <= offset.length_squared() < squared(distance + 1)

  claim line.is_at_distance(point, distance)
  claim Line { from: line.to, to: line.from }.is_at_distance(point, distance)

  prove every a: Size {
    every b: Size { line.gap_squared(point, a, b) >= squared(distance * (a + b)) }
  } by {
    the_gap_grows(
      line.gap_squared(point, a, b),
      offset.length_squared(),
      run.dot(offset),
      run.length_squared(),
      a + b,
      b,
      distance,
    )
  }

  reversed = Line { from: line.to, to: line.from }
  prove every a: Size {
    every b: Size {
      reversed.gap_squared(point, a, b) == line.gap_squared(point, b, a)
    }
  }

  prove reversed.gap_squared(point, 0, 1) < squared((distance + 1) * (0 + 1))
}

proof fn the_gap_grows(
  gap: Int,
  first: Int,
  along: Int,
  scale: Int,
  sum: Int,
  b: Int,
  distance: Int,
) {
  require sum >= 0, b >= 0, along <= 0, scale >= 0, squared(distance) <= first
  require gap == squared(sum) * first - 2 * sum * b * along + b * b * scale
  claim gap >= squared(distance * sum)
}

// From between the ends, the nearest part is the one that's straight across.
proof fn across_is_nearest(line: Line, point: Point, distance: Int) {
  spec scale = line.from.to(line.to).length_squared()
  spec along = line.from.to(line.to).dot(line.from.to(point))
  spec across = line.offset(point)

  require distance >= 0, 0 < along < scale
  require squared(distance) <= squared(across) / scale < squared(distance + 1)

  claim line.is_at_distance(point, distance)

  a_quotient_is_between(squared(distance), across, scale, squared(distance + 1))
  prove every a: Size {
    every b: Size { line.gap_squared(point, a, b) >= squared(distance * (a + b)) }
  } by {
    a_gap_has_two_sides(line, point, a, b)
    a_gap_is_compared(
      line.gap_squared(point, a, b),
      scale,
      (a + b) * along - b * scale,
      across,
      a + b,
      distance,
    )
  }

  (a, b) = (scale - along, along)
  a_gap_is_compared(line.gap_squared(point, a, b), scale, 0, across, a + b, distance + 1)
  prove line.gap_squared(point, a, b) < squared((distance + 1) * (a + b))
}

// A gap is made up of how far the point is along the line, and how far across it.
proof fn a_gap_has_two_sides(line: Line, point: Point, a: Int, b: Int) {
  spec run = line.from.to(line.to)
  spec along = (a + b) * run.dot(line.from.to(point)) - b * run.length_squared()
  spec across = (a + b) * line.offset(point)
  claim line.gap_squared(point, a, b) * run.length_squared() == squared(along) + squared(across)

  x = a * (point.x - line.from.x) + b * (point.x - line.to.x)
  y = a * (point.y - line.from.y) + b * (point.y - line.to.y)
  pythagoras(run.x, run.y, x, y, line.gap_squared(point, a, b), run.length_squared(), along, across)
}

proof fn pythagoras(
  run_x: Int,
  run_y: Int,
  x: Int,
  y: Int,
  gap: Int,
  scale: Int,
  along: Int,
  across: Int,
) {
  require gap == x * x + y * y, scale == run_x * run_x + run_y * run_y
  require along == run_x * x + run_y * y, across == run_x * y - run_y * x
  claim gap * scale == squared(along) + squared(across)
}

proof fn a_gap_is_compared(gap: Int, scale: Int, along: Int, across: Int, sum: Int, distance: Int) {
  require scale > 0, gap * scale == squared(along) + squared(sum * across)
  claim if squared(distance) * scale <= squared(across) { gap >= squared(distance * sum) }
  claim if squared(distance) * scale > squared(across) and along == 0 and sum > 0 {
    gap < squared(distance * sum)
  }

  excess = squared(across) - squared(distance) * scale
  prove (gap - squared(distance * sum)) * scale == squared(along) + squared(sum) * excess
}

proof fn a_side_is_no_longer(gap: Int, scale: Int, along: Int, across: Int) {
  require scale > 0, gap * scale == squared(along) + squared(across)
  claim 0 <= across * across / scale <= gap
}

proof fn a_quotient_is_between(low: Int, n: Int, divisor: Int, high: Int) {
  require divisor > 0, low <= squared(n) / divisor < high
  claim low * divisor <= squared(n) < high * divisor
}
