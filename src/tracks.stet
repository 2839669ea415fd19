// A track's fixes, and what it has achieved by the club's rules, as straight moves between them.

import ./course { Course, Crossing }
import ./geometry { Angle, Point }
import ./plain/boat { Boat, Helm }
import ./plain/rounding { crossings, crossings_to_finish, matched, pulled_tight }
import ./plain/voyage { finishing_time }
import ./standings { Outcome, Progress }

// A boat at the end of a tick. Tick 0 is the start.
pub data Fix { tick: Int, position: Point, heading: Angle, vane: i16, helm: Helm }

internal inline fn Fix.of(boat: Boat, tick: Int) -> Fix {
  Fix { tick, position: boat.position, heading: boat.heading, vane: boat.vane, helm: boat.helm }
}

// It has a fix for each tick from 0.
pub spec fn is_whole(track: [Fix]) -> Bool {
  track.size > 0 and every tick, fix in track { fix.tick == tick }
}

// All the gates that it goes through, in order.
pub spec fn crossings_along(course: Course, track: [Fix]) -> [Crossing] {
  if track.size < 2 { return [] }
  (from, to) = (track[track.size - 2].position, track[track.size - 1].position)
  crossings_along(course, track[..track.size - 1]) + crossings(course.gates, from, to)
}

// How many of the buoys are on the taut string, on their required sides and in order.
pub spec fn buoys_rounded(course: Course, track: [Fix]) -> Int {
  matched(course.route, pulled_tight(crossings_along(course, track)))
}

// When it finished, if its last move crosses the line and every buoy is rounded at that moment.
pub spec fn finish_of(course: Course, track: [Fix]) -> Duration? {
  if not 2 <= track.size <= 1 << 48 { return none }

  (from, to) = (track[track.size - 2].position, track[track.size - 1].position)
  so_far = crossings_along(course, track[..track.size - 1]) + crossings_to_finish(course, from, to)
  if matched(course.route, pulled_tight(so_far)) != course.route.size { return none }
  finishing_time(course, from, to, track[track.size - 1].tick)
}

pub spec fn goes_on_after_finishing(course: Course, track: [Fix]) -> Bool {
  any end in 0..track.size { finish_of(course, track[..end]) is not none }
}

// The distance left is to the next buoy, or after the last one to the finish line, rounded down.
pub spec fn is_measured_from(course: Course, position: Point, progress: Progress) -> Bool {
  opaque

  left = progress.distance_left
  buoy = course.buoys.get(progress.buoys) else return course.finish.is_at_distance(position, left)
  (x, y) = (buoy.position.x - position.x, buoy.position.y - position.y)
  left >= 0 and left * left <= x * x + y * y < (left + 1) * (left + 1)
}

// The track runs until the boat finishes or time runs out, and the outcome is what it has earned.
pub spec fn has_earned(course: Course, track: [Fix], last_tick: Int, outcome: Outcome) -> Bool {
  track.last() is some(last) and not goes_on_after_finishing(course, track) and match outcome {
    :finished(time) => finish_of(course, track) == time.elapsed and last.tick <= last_tick
    :unfinished(progress) => finish_of(course, track) is none
      and last.tick == last_tick
      and progress.buoys == buoys_rounded(course, track)
      and is_measured_from(course, last.position, progress)
  }
}
