// Why a move that stays on its side of every line can be skipped.

part of marks

// It has the line of each of the course's gates, and then the finish's.
pub spec fn Chart.is_of(self, course: Course) -> Bool {
  opaque

  finish = course.finish.from.to(course.finish.to)
  side = course.last_leg_side()
  @divides.size == course.gates.size + 1
    and (every at, gate in course.gates {
      @divides[at].is_along(gate.origin, gate.outward.x, gate.outward.y)
    })
    and @divides[course.gates.size].is_along(course.finish.from, finish.x * side, finish.y * side)
}

spec fn Divide.is_along(self, origin: Point, x: Int, y: Int) -> Bool {
  @along_x == -y and @along_y == x and @limit == x * origin.y - y * origin.x
}

spec fn are_sides<n>(
  on_left: [Lanes],
  chart: Chart,
  x: [Millimeters; n],
  y: [Millimeters; n],
) -> Bool {
  on_left.size == chart.divides.size and every at, line in chart.divides {
    every k in 0..n { is_among(k, on_left[at]) == line.has_on_left(x[k], y[k]) }
  }
}

pub spec fn Marks.is_on(self, course: Course) -> Bool {
  every voyage in @voyages { voyage.is_on(course) }
}

pub spec fn Marks.knows_who_is_racing(self) -> Bool {
  @voyages.size <= n and every k: Lane {
    is_among(k, @racing) == (k < @voyages.size and @voyages[k].is_racing())
  }
}

// It also knows which side of each line each boat was on.
pub spec fn Marks.is_watching(self, chart: Chart) -> Bool {
  @knows_who_is_racing() and are_sides<n>(@on_left, chart, @x, @y)
}

// These boats' voyages have each had one more move, and the others are as they were.
pub spec fn Marks.has_told(
  self,
  before: Marks<n>,
  moved: Lanes,
  course: Course,
  hulls: Hulls<n>,
  tick: Int,
) -> Bool {
  @voyages.size == before.voyages.size <= n and every k, voyage in @voyages {
    if is_among(k, moved) {
      voyage.is_after(before.voyages[k], course, before.position(k), hulls.position(k), tick)
    } else {
      identical(voyage, before.voyages[k])
    }
  }
}

proof fn a_quiet_move_changes_nothing(
  voyage: Voyage,
  course: Course,
  chart: Chart,
  from: Point,
  to: Point,
  tick: Int,
) {
  require chart.is_of(course), voyage.is_racing(), 1 <= tick < 1 << 47
  require every line in chart.divides {
    line.has_on_left(i32(from.x), i32(from.y)) == line.has_on_left(i32(to.x), i32(to.y))
  }

  claim voyage.is_after(voyage, course, from, to, tick)

  prove every at, gate in course.gates {
    chart.divides[at].has_on_left(i32(from.x), i32(from.y)) == (left_of(gate, from) > 0)
      and chart.divides[at].has_on_left(i32(to.x), i32(to.y)) == (left_of(gate, to) > 0)
  }

  prove crossings(course.gates, from, to).first() is none
  prove course.finish_crossing(from, to) is none
}
