// One entry in one race: its boat, its controller and its way around the course.

import ./boat { Boat, Helm }
import ./controller { Controller, Program }
import ./course { Course }
import ./geometry { Angle, Point, Vector }
import ./panel { Target, read_order, show_readings }
import ./rounding { Roundings }
import ./standings { Finish, Outcome, Progress }
import ./umpire { Sighting }
import ./wind { ticks_per_second }

pub const tick_length = 1s / ticks_per_second

// A boat at the end of a tick.
pub data Fix { position: Point, heading: Angle, vane: i16, helm: Helm }

pub type Racer {
  pub boat: Boat,
  pub track: List<Fix> = [],
  controller: Controller = Controller(),
  roundings: Roundings,
  finished_after: Duration? = none,
}
  // Nobody finishes without every buoy.
  claim if @finished_after is not none { @roundings.is_complete() }

pub fn Racer.new(course: Course, berth: Point, wind: Vector) -> Racer {
  var boat = Boat(berth, course.first_heading())
  boat.feel(wind)
  Racer { boat, roundings: Roundings(course) }
}

pub fn Racer.is_racing(self) -> Bool { @finished_after is none }

// Runs the controller and then moves the boat, for one tick. The first tick is 1.
pub fn Racer.sail(
  edit self,
  program: Program,
  cycles: u16,
  course: Course,
  hail: Point?,
  tick: Int,
) {
  require @finished_after is none
  claim Controller.run.calls.size == 1
  claim before Controller.run(_, _, given) { given == cycles }

  show_readings(edit @controller.memory, @boat, @target(course), hail, tick)
  @controller.run(program, cycles)

  from = @boat.position
  had_every_buoy = @roundings.is_complete()
  @boat.sail(read_order(@controller.memory), course.far_corner)
  @roundings.follow(course, from, @boat.position)

  // A move can cross both the last gate and the line, perhaps in the wrong order, so the buoys have
  // to count at both of its ends.
  if had_every_buoy
      and @roundings.is_complete()
      and course.finish_crossing(from, @boat.position) is some(thousandths) {
    @finished_after = tick_length * (tick - 1) + tick_length * thousandths / 1000
  }
}

fn Racer.target(self, course: Course) -> Target {
  leg = @roundings.count()
  Target { position: course.leg_end(leg), side: course.buoys.get(leg)?.side }
}

pub fn Racer.record_fix(edit self) {
  @track.push(Fix {
    position: @boat.position,
    heading: @boat.heading,
    vane: @boat.vane,
    helm: @boat.helm,
  })
}

pub fn Racer.sighting(self, course: Course) -> Sighting {
  Sighting {
    position: @boat.position,
    heading: @boat.heading,
    tack: @boat.tack(),
    next_buoy: course.buoys.get(@roundings.count())?.position,
  }
}

pub fn Racer.outcome(self, course: Course, time_added: Duration) -> Outcome {
  claim if result is :finished(_) { @roundings.is_complete() }

  if @finished_after is some(elapsed) {
    return :finished(Finish { elapsed, corrected: elapsed + time_added })
  }

  distance_left = @boat.position.to(@target(course).position).length_squared().isqrt()
  :unfinished(Progress { buoys: @roundings.count(), distance_left })
}
