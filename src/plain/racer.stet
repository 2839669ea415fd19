// One entry in one race: its boat, its controller and its way around the course.

import ../course { Course }
import ../geometry { Point, Vector }
import ../program { Program }
import ../tracks { Fix }
import ./boat { Boat, is_air }
import ./controller { Controller }
import ./panel { read_order, show_readings }
import ./tack { Tack, lean_in }
import ./umpire { Sighting }
import ./voyage { Voyage }

// How many runs a controller has had. Only claims use it, and its count can't overflow.
pub spec data RunLog { runs: Int = 0 }

pub type Racer {
  pub boat: Boat,
  pub tack: Tack,
  pub track: List<Fix> = [],
  pub readonly voyage: Voyage,
  controller: Controller = Controller(),
  pub readonly log: ProofOnly<RunLog> = proof_only(RunLog {}),
}

pub fn Racer.new(course: Course, berth: Point, wind: Vector) -> Racer {
  proved require is_air(wind.x, wind.y)
  claim result.boat.is_ready_to_sail() and result.tack.lean == lean_in(wind, result.boat.heading)
  claim result.is_racing() and result.track.is_empty() and result.log.runs == 0
  claim every start: Fix {
    if start.tick == 0 { result.voyage.has_followed(course, [start]) }
  }

  var boat = Boat(berth, course.first_heading())
  boat.feel(wind)
  Racer { boat, tack: Tack(boat.vane), voyage: Voyage(course) }
}

// Its voyage has followed its track, which runs up to this tick unless it has finished. Its
// controller has had one run for each move.
pub spec fn Racer.is_at(self, course: Course, tick: Int) -> Bool {
  @voyage.has_followed(course, @track)
    and @log.runs == @track.size - 1
    and @track.last()?.position == @boat.position
    and if @is_racing() { @track.size == tick + 1 } else { @track.size <= tick + 1 }
}

pub fn Racer.is_racing(self) -> Bool { @voyage.is_racing() }

// Runs the controller and then moves the boat, for one tick. The first tick is 1.
pub fn Racer.sail(
  edit self,
  program: Program,
  cycles: u16,
  course: Course,
  hail: Point?,
  tick: Int,
) {
  require @is_racing()
  proved require @boat.is_ready_to_sail()
  proved require @voyage.is_on(course) and 1 <= tick < 1 << 47
  claim @boat.is_seaworthy()
  claim never panics
  claim Controller.run.calls.size == 1 and @log.runs == old @log.runs + 1
  claim before Controller.run(_, _, given) { given == cycles }
  claim @voyage.is_after(old @voyage, course, old @boat.position, @boat.position, tick)

  show_readings(edit @controller.memory, @boat, @voyage.target(course), hail, tick)
  @controller.run(program, cycles)
  @log = proof_only(RunLog { runs: @log.runs + 1 })

  from = @boat.position
  @boat.sail(read_order(@controller.memory), course.far_corner)
  @voyage.follow(course, from, @boat.position, tick)
}

pub fn Racer.record_fix(edit self, tick: Int) { @track.push(Fix.of(@boat, tick)) }

pub fn Racer.sighting(self, course: Course) -> Sighting {
  Sighting {
    position: @boat.position,
    heading: @boat.heading,
    tack: @tack.side,
    next_buoy: course.buoys.get(@voyage.buoys())?.position,
  }
}
