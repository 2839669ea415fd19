// How many boats the start line has room for.

import ./course { Course, largest_fleet }
import ./plain/umpire { clear_distance }

pub data CrowdedStart { boats: Size, room_for: Int }

CrowdedStart is Shown {
  fn text(self) -> Text {
    "the start line has room for {@room_for} of the {@boats} boats"
  }
}

// The start line needs 2 m for each boat, unless there's only one.
pub spec fn is_crowded(course: Course, boats: Int) -> Bool {
  (from, to) = (course.start.from, course.start.to)
  length_squared = (to.x - from.x) * (to.x - from.x) + (to.y - from.y) * (to.y - from.y)
  boats > 1 and 2000 * boats * 2000 * boats > length_squared
}

// Boats have to start clear of each other, or some would be penalized before they could move.
pub fn check_room(course: Course, boats: Size) fails CrowdedStart {
  claim fails == is_crowded(course, boats)
  claim if succeeds { boats <= largest_fleet }

  room_for = room_on_line(course)
  if boats > room_for { fail CrowdedStart { boats, room_for } }
}

// The most boats that can start together. One fits any line.
pub fn room_on_line(course: Course) -> Int {
  claim 1 <= result <= largest_fleet
  claim every boats: Size { is_crowded(course, boats) == (boats > result) }

  line_length = course.start.from.to(course.start.to).length_squared().isqrt()
  max(line_length / clear_distance, 1)
}
