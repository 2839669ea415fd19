// One boat's way around the course, from the start to the finish.

import ./course { Course }
import ./geometry { Point }
import ./panel { Target }
import ./rounding { Roundings }
import ./standings { Finish, Outcome, Progress }
import ./wind { ticks_per_second }

pub const tick_length = 1s / ticks_per_second

pub type Voyage { roundings: Roundings, finished_after: Duration? = none }
  // Nobody finishes without every buoy.
  claim if @finished_after is not none { @roundings.is_complete() }

pub fn Voyage.new(course: Course) -> Voyage { Voyage { roundings: Roundings(course) } }

pub fn Voyage.is_racing(self) -> Bool { @finished_after is none }

// How many buoys count now.
pub fn Voyage.buoys(self) -> Size { @roundings.count() }

// Extends the track by the move that the boat made in a tick. The first tick is 1.
pub fn Voyage.follow(edit self, course: Course, from: Point, to: Point, tick: Int) {
  require @finished_after is none

  had_every_buoy = @roundings.is_complete()
  @roundings.follow(course, from, to)

  // A move can cross both the last gate and the line, perhaps in the wrong order, so the buoys have
  // to count at both of its ends.
  if had_every_buoy
      and @roundings.is_complete()
      and course.finish_crossing(from, to) is some(thousandths) {
    @finished_after = tick_length * (tick - 1) + tick_length * thousandths / 1000
  }
}

pub fn Voyage.target(self, course: Course) -> Target {
  leg = @roundings.count()
  Target { position: course.leg_end(leg), side: course.buoys.get(leg)?.side }
}

pub fn Voyage.outcome(self, course: Course, position: Point, time_added: Duration) -> Outcome {
  claim if result is :finished(_) { @roundings.is_complete() }
  claim match result {
    :finished(time) =>
      @finished_after == time.elapsed and time.corrected == time.elapsed + time_added
    :unfinished(progress) => @is_racing() and progress.buoys == @buoys()
  }

  if @finished_after is some(elapsed) {
    return :finished(Finish { elapsed, corrected: elapsed + time_added })
  }

  distance_left = position.to(@target(course).position).length_squared().isqrt()
  :unfinished(Progress { buoys: @roundings.count(), distance_left })
}
