// One boat's servos, sail and hull. Every boat in a race is built alike.

part proofs/boat

import math { pi }
import ../geometry {
  Angle, Point, Vector, diagonal_reach, direction, half_turn, rounded, turn_between, unit,
}
import ./wind { ticks_per_second }

// How far each servo can move in a tick. The winch takes over four seconds from end to end.
pub const rudder_rate = 48
pub const winch_rate = 6

// A boat that has stopped can still turn slowly, as if it had this many millimeters a second.
// Otherwise one bad tack would end its race.
pub const sculling_speed = 250

// With the rudder hard over, the boat turns on a circle of about 1.5 m in radius.
pub const turning_resistance = 183

// No wind has more than this toward the east or the north, and in none can a boat pass this speed.
// They're in millimeters a second, and leave room for the proofs: a real boat stays under 6 m/s.
pub const strongest_air = 0x4000
pub const top_speed = 10_000

// A positive rudder turns to starboard. The winch goes from 0, hauled in, to 255, all the way out.
pub data Helm { rudder: i8 = 0, winch: u8 = 0 }

// One side of a boat. For a tack, it's the side that the wind comes over, and for a buoy, the side
// on which the boat leaves it.
pub type Side = port | starboard

pub data Boat {
  position: Point,
  heading: Angle,
  helm: Helm = Helm {},     // where the servos really are
  vane: i16 = 0,            // the turn from the bow to where the apparent wind comes from
  apparent_speed: Int = 0,  // millimeters a second

  // These are in micrometers, so that a slow boat's progress isn't rounded away.
  fine_position: Vector,
  step: Int = 0,  // how far it goes in a tick
}

pub fn Boat.new(position: Point, heading: Angle) -> Boat {
  claim result.is_seaworthy()

  Boat { position, heading, fine_position: Vector { x: position.x * 1000, y: position.y * 1000 } }
}

// Millimeters a second.
pub fn Boat.speed(self) -> Int { @step * ticks_per_second / 1000 }

// The direction in which its shadow lies. After a move, that's from the new heading, with the vane
// that it sailed by.
pub fn Boat.downwind(self) -> Vector { direction(@heading +% u16.wrap(@vane) +% half_turn) }

// Sets the vane and the apparent wind from the true wind at the boat.
pub fn Boat.feel(edit self, true_wind: Vector) {
  proved require @is_seaworthy() and is_air(true_wind.x, true_wind.y)
  claim @is_ready_to_sail()
  claim never panics

  headwind = direction(@heading).scaled(@speed()).minus(true_wind)
  from = headwind.bearing()
  @vane = turn_between(@heading, from)
  proof a_length_is_bounded(
    headwind.x,
    headwind.y,
    direction(from).x,
    direction(from).y,
    strongest_air + @speed(),
  )
  @apparent_speed = headwind.length_along(from)
}

// Sails for one tick in the wind that was last felt, with the servos moving toward the order.
pub fn Boat.sail(edit self, order: Helm, far_corner: Point) {
  proved require @is_ready_to_sail()
  claim @helm.follows(old @helm, order)

  // No steering can take it past the top speed, or crash a race.
  claim @is_seaworthy()
  claim never panics

  @helm = @helm.moved_toward(order)
  speed = @speed()
  proof drag_wins(@step, @apparent_speed, @drive(), @drag())
  @step = max(@step + (@drive() - @drag()) / 400, 0)  // A boat stops rather than go astern.
  @heading +%= u16.wrap(Int(@helm.rudder) * (speed + sculling_speed) / turning_resistance)

  wanted = @fine_position.plus(direction(@heading).scaled(@step))
  @fine_position = Vector {
    x: wanted.x.clamp(0, far_corner.x * 1000),
    y: wanted.y.clamp(0, far_corner.y * 1000),
  }

  if @fine_position != wanted { @step /= 2 }  // It's scraping along the bank.
  @position = Point { x: @fine_position.x / 1000, y: @fine_position.y / 1000 }
}

// Each servo has gone as far toward its order as its rate allows, and no farther.
pub spec fn Helm.follows(self, before: Helm, order: Helm) -> Bool {
  @rudder - before.rudder == (Int(order.rudder) - before.rudder).clamp(-48, 48)
    and @winch - before.winch == (Int(order.winch) - before.winch).clamp(-6, 6)
}

fn Helm.moved_toward(self, order: Helm) -> Helm {
  Helm {
    rudder: i8(Int(order.rudder).clamp(Int(@rudder) - rudder_rate, Int(@rudder) + rudder_rate)),
    winch: u8(Int(order.winch).clamp(Int(@winch) - winch_rate, Int(@winch) + winch_rate)),
  }
}

// Drive and drag are both in the units of a speed squared.
fn Boat.drive(self) -> Int {
  proved require @is_ready_to_sail()
  claim is_drive(result, @apparent_speed)
  claim never panics

  force = drives[Int(@vane).abs() >> 8][@helm.winch >> 3]
  squared = @apparent_speed * @apparent_speed
  prove -4600 <= force <= 4600 and 0 <= squared <= 37_400 * 37_400
  squared * force / unit
}

// The hull's waves double its drag at 2 m/s, and a rudder that's hard over doubles it again.
fn Boat.drag(self) -> Int {
  proved require @is_seaworthy()
  claim is_drag(result, @speed())
  claim never panics

  speed = @speed()
  hull = speed * speed * (2000 + speed) / 2000
  hull + hull * Int(@helm.rudder) * Int(@helm.rudder) / (128 * 128)
}

// The sail's forward force, by the vane's angle from the bow and then by the winch's position.
pub const drives: List<List<i16>> = List.filled_by(129, vane => {
  List.filled_by(32, winch => {
    i16(rounded(sail_force(F64(vane) * 180.0 / 128.0, 8.0 + F64(winch) * 82.0 / 31.0) * F64(unit)))
  })
})

// The angles are in degrees. The sail flaps below 4° of attack, pulls best at 22°, and then stalls.
fn sail_force(wind_angle: F64, boom_limit: F64) -> F64 {
  attack = max(wind_angle - boom_limit, 0.0)
  lift = if attack <= 22.0 {
    1.3 * max(attack - 4.0, 0.0) / 18.0
  } else {
    1.3 * (min(attack - 22.0, 68.0) / 68.0 * pi / 2.0).cos()
  }

  drag = 0.1 + 1.2 * attack.to_radians().sin().powi(2) + 0.08 * lift * lift
  0.2 * (lift * wind_angle.to_radians().sin() - drag * wind_angle.to_radians().cos())
}
