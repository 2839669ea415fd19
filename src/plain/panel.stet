// The top of a controller's memory, where the instruments and the servos are wired in.

import ../geometry { Angle, Point }
import ./boat { Boat, Helm, Side }

// Angles have 256 steps to a turn. A bearing is signed, and positive to starboard of the bow.
// Speeds and ranges stop at 127, so that they never look negative.
pub table Register | address: u8 {
  vane             | 0xf0  // the bearing from which the apparent wind comes
  wind_speed       | 0xf1  // the apparent wind, in steps of 10 cm/s
  compass          | 0xf2  // the heading, clockwise from north
  boat_speed       | 0xf3  // in steps of 4 cm/s
  buoy_bearing     | 0xf4  // the next buoy, or after the last one the middle of the finish
  buoy_range       | 0xf5  // in steps of 25 cm
  buoy_side        | 0xf6  // -1 to leave it to port, 1 to starboard, and 0 for the finish
  hail_bearing     | 0xf7  // the nearest boat that has priority over this one, or 0
  hail_range       | 0xf8  // in steps of 10 cm, or 127 if there's none within hail
  winch_at         | 0xf9  // how far the winch has really got
  clock            | 0xfa  // the low byte of the tick's number
  rudder           | 0xfe  // The program writes this and the next.
  winch            | 0xff
}

// Whether the byte at an address is written before each tick, and whether it's read after it.
pub fn is_instrument(address: u8) -> Bool {
  Register.vane.address <= address <= Register.clock.address
}

pub fn is_order(address: u8) -> Bool { address >= Register.rudder.address }

// What a boat is sailing toward. The finish has no side.
pub data Target { position: Point, side: Side? }

pub fn Target.side_reading(self) -> u8 {
  match @side {
    some(:port) => 0xff
    some(:starboard) => 1
    none => 0
  }
}

pub const full_scale = 127

pub fn show_readings(edit memory: [u8; 256], boat: Boat, target: Target, hail: Point?, tick: Int) {
  memory[Register.vane.address] = angle_byte(u16.wrap(boat.vane))
  memory[Register.wind_speed.address] = dial(boat.apparent_speed / 100)
  memory[Register.compass.address] = angle_byte(boat.heading)
  memory[Register.boat_speed.address] = dial(boat.speed() / 40)
  memory[Register.winch_at.address] = boat.helm.winch
  memory[Register.clock.address] = u8.wrap(tick)

  (buoy_bearing, buoy_range) = sight(boat, target.position)
  memory[Register.buoy_bearing.address] = buoy_bearing
  memory[Register.buoy_range.address] = dial(buoy_range / 250)
  memory[Register.buoy_side.address] = target.side_reading()

  memory[Register.hail_bearing.address] = 0
  memory[Register.hail_range.address] = full_scale
  if hail is some(other) {
    (hail_bearing, hail_range) = sight(boat, other)
    memory[Register.hail_bearing.address] = hail_bearing
    memory[Register.hail_range.address] = dial(hail_range / 100)
  }
}

pub fn read_order(memory: [u8; 256]) -> Helm {
  Helm { rudder: i8.wrap(memory[Register.rudder.address]), winch: memory[Register.winch.address] }
}

// Returns a point's bearing from the bow, and its distance in millimeters.
fn sight(boat: Boat, point: Point) -> (u8, Int) {
  offset = boat.position.to(point)
  bearing = offset.bearing()
  (angle_byte(bearing -% boat.heading), offset.length_along(bearing))
}

// Rounds to the nearest step, so that port and starboard read alike.
fn angle_byte(angle: Angle) -> u8 { u8((angle +% 0x80) >> 8) }

fn dial(reading: Int) -> u8 { u8(min(reading, full_scale)) }
