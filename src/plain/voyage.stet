// One boat's way around the course, from the start to the finish.

import ../course { Course }
import ../geometry { Point }
import ../standings { Finish, Outcome, Progress }
import ../tracks {
  Fix, crossings_along, finish_of, goes_on_after_finishing, has_earned, is_measured_from, is_whole,
}
import ./panel { Target }
import ./rounding {
  Roundings, count_before_finish, crossings, crossings_to_finish, gates_met, matched, pulled_tight,
}
import ./wind { ticks_per_second }

pub const tick_length = 1s / ticks_per_second

pub type Voyage { roundings: Roundings, finished_after: Duration? = none }
  // Nobody finishes without every buoy.
  claim if @finished_after is not none { @roundings.is_complete() }

pub fn Voyage.new(course: Course) -> Voyage {
  claim result.is_racing() and result.is_on(course)
  claim every start: Fix {
    if start.tick == 0 { result.has_followed(course, [start]) }
  }

  Voyage { roundings: Roundings(course) }
}

pub spec fn Voyage.is_on(self, course: Course) -> Bool { @roundings.route == course.route }

// It has been told of every move in this track, and of no others.
pub spec fn Voyage.has_followed(self, course: Course, track: [Fix]) -> Bool {
  opaque

  claim if result { @is_on(course) }

  is_whole(track)
    and @is_on(course)
    and (if @is_racing() { @roundings.history == crossings_along(course, track) })
    and @finished_after == finish_of(course, track)
    and not goes_on_after_finishing(course, track)
}

// It's what an earlier voyage becomes by one more move.
pub spec fn Voyage.is_after(
  self,
  before: Voyage,
  course: Course,
  from: Point,
  to: Point,
  tick: Int,
) -> Bool {
  at_line = before.roundings.history + crossings_to_finish(course, from, to)
  may_finish = matched(before.roundings.route, pulled_tight(at_line)) == before.roundings.route.size
  before.is_racing()
    and @roundings.route == before.roundings.route
    and (if @is_racing() {
      @roundings.history == before.roundings.history + crossings(course.gates, from, to)
    })
    and if may_finish {
      @finished_after == finishing_time(course, from, to, tick)
    } else {
      @is_racing()
    }
}

pub proof fn a_move_extends_a_track(
  before: Voyage,
  after: Voyage,
  course: Course,
  track: [Fix],
  fix: Fix,
) {
  require before.has_followed(course, track), 0 < track.size < 1 << 48, fix.tick == track.size
  require after.is_after(before, course, track[track.size - 1].position, fix.position, track.size)
  claim after.has_followed(course, track + [fix])

  prove (track + [fix])[..track.size] == track
  prove every end in 0..=track.size { (track + [fix])[..end] == track[..end] }
}

// When a move crosses the finish line the right way, if it does.
pub fn finishing_time(course: Course, from: Point, to: Point, tick: Int) -> Duration? {
  claim (result is none) == (course.finish_crossing(from, to) is none)
  claim never panics

  thousandths = try course.finish_crossing(from, to)
  tick_length * tick - tick_length + tick_length * thousandths / 1000
}

pub fn Voyage.is_racing(self) -> Bool { @finished_after is none }

// How many buoys count now.
pub fn Voyage.buoys(self) -> Size { @roundings.count() }

// Extends the track by the move that the boat made in a tick. The first tick is 1.
pub fn Voyage.follow(edit self, course: Course, from: Point, to: Point, tick: Int) {
  require @finished_after is none
  claim @is_after(old self, course, from, to, tick)

  met = gates_met(course, from, to)
  time = finishing_time(course, from, to, tick) else return @roundings.extend(met)

  // A move can cross both a gate and the line, so what matters is which buoys count at the line.
  early = count_before_finish(course, met, from, to)
  @roundings.extend(met[..early])
  if @roundings.is_complete() { @finished_after = time } else { @roundings.extend(met[early..]) }
}

pub fn Voyage.target(self, course: Course) -> Target {
  leg = @roundings.count()
  Target { position: course.leg_end(leg), side: course.buoys.get(leg)?.side }
}

pub fn Voyage.outcome(self, course: Course, position: Point, time_added: Duration) -> Outcome {
  claim every track: List<Fix> {
    every last_tick: Int {
      if @has_followed(course, track)
          and track.last()?.position == position
          and (track.size == last_tick + 1 or (track.size <= last_tick and not @is_racing())) {
        is_whole(track) and has_earned(course, track, last_tick, result)
      }
    }
  }

  claim if result is :finished(_) { @roundings.is_complete() }
  claim match result {
    :finished(time) =>
      @finished_after == time.elapsed and time.corrected == time.elapsed + time_added
    :unfinished(progress) =>
      @is_racing() and progress.buoys == @buoys() and is_measured_from(course, position, progress)
  }

  if @finished_after is some(elapsed) {
    return :finished(Finish { elapsed, corrected: elapsed + time_added })
  }

  distance_left = match course.buoys.get(@buoys()) {
    some(buoy) => position.to(buoy.position).length_squared().isqrt()
    none => course.finish.distance_to(position)
  }

  :unfinished(Progress { buoys: @roundings.count(), distance_left })
}
