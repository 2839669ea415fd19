// What holds of a course that's accepted, and where a move meets its finish line.

part of course

spec fn Course.has_a_gate_for(self, buoys: [Buoy]) -> Bool {
  every at, buoy in buoys {
    @route.get(at) is some(crossing)
      and crossing.side == buoy.side
      and @gates.get(crossing.gate)?.origin == buoy.position
  }
}

// Each leg has some length, and the last comes from the side that boats have to finish from. With
// no buoys it comes from the start's exact middle, which is the mean of its ends.
spec fn Course.has_a_way_to_sail(self) -> Bool {
  (every leg in 0..=@buoys.size { @leg_start(leg) != @leg_end(leg) })
    and if @buoys.last() is some(buoy) {
      @short_of_finish(buoy.position) > 0
    } else {
      @short_of_finish(@start.from) + @short_of_finish(@start.to) > 0
    }
}

// `is_in_line_with` allows enough for rounding the middle of any line.
proof fn a_middle_is_close(line: Line, other: Line) {
  spec along = line.from.to(line.to)
  claim (2 * line.offset(other.middle()) - line.offset(other.from) - line.offset(other.to)).abs()
    <= along.x.abs() + along.y.abs()
}

// Whether a move meets this line between its ends. The meeting point is a mean of the move's ends,
// with each weighted by the other's distance from the line.
spec fn Line.spans(self, from: Point, to: Point, short: Int, past: Int) -> Bool {
  (x, y) = (@to.x - @from.x, @to.y - @from.y)
  along = past * (x * (from.x - @from.x) + y * (from.y - @from.y))
    + short * (x * (to.x - @from.x) + y * (to.y - @from.y))
  0 <= along <= (short + past) * (x * x + y * y)
}

// That's so just when the move doesn't have both of the line's ends on one side.
proof fn a_move_parts_the_ends(line: Line, move: Line, side: Int, short: Int, past: Int) {
  require side == 1 or side == -1, short > 0, past >= 0
  require short == line.offset(move.from) * side, past == -line.offset(move.to) * side
  claim line.spans(move.from, move.to, short, past)
    == (move.offset(line.from).sign() != move.offset(line.to).sign())

  (x, y) = (line.to.x - line.from.x, line.to.y - line.from.y)
  (first, second) = (move.offset(line.from), move.offset(line.to))
  near = x * (move.from.x - line.from.x) + y * (move.from.y - line.from.y)
  far = x * (move.to.x - line.from.x) + y * (move.to.y - line.from.y)
  (along, scale) = (past * near + short * far, x * x + y * y)

  // So `along` is a multiple of how far the line's first end is from the move.
  prove line.offset(move.to) * near - line.offset(move.from) * far == scale * first
  if side == 1 {
    zero_is_between(first, second, short + past, scale, along)
  } else {
    zero_is_between(-first, -second, short + past, scale, along)
  }
}

proof fn zero_is_between(low: Int, high: Int, width: Int, scale: Int, along: Int) {
  require scale > 0, width > 0, width == high - low, along == -low * scale
  claim (0 <= along <= width * scale) == (low <= 0 <= high)
}

// All of it is on the pond, or along the bank.
spec fn Line.is_afloat(self, far_corner: Point) -> Bool {
  max(@from.x, @to.x) <= far_corner.x and max(@from.y, @to.y) <= far_corner.y
}

// The distance from a point to the nearest part of this line, ends included, rounded down. Each
// part is a mean of the ends, with some weights.
pub spec fn Line.is_at_distance(self, point: Point, distance: Int) -> Bool {
  opaque

  distance >= 0
    and (every a: Size { every b: Size { not @is_nearer_than(distance, point, a, b) } })
    and any a: Size { any b: Size { @is_nearer_than(distance + 1, point, a, b) } }
}

spec fn Line.is_nearer_than(self, distance: Int, point: Point, a: Int, b: Int) -> Bool {
  x = a * (point.x - @from.x) + b * (point.x - @to.x)
  y = a * (point.y - @from.y) + b * (point.y - @to.y)
  x * x + y * y < (distance * (a + b)) * (distance * (a + b))
}
