// Which tack a boat is on.
//
// The vane alone can't say. With the wind almost dead ahead or astern, rounding moves it from side
// to side as the boat's speed or its shadow changes. Neither of those can really put the wind on
// the other side, so a tack goes by the open wind, which is the true one with no sails nearby.

import ../geometry { Angle, Vector, half_turn, quarter_turn, turn_between }
import ./boat { Side, is_air }

// A quarter of a degree.
pub const tack_margin = 45

// The angle between a wind and a boat's centerline, ahead or astern. It's positive to starboard.
type Lean = Int where -Int(quarter_turn) <= it <= quarter_turn

fn lean_of(from_bow: i16) -> Lean {
  angle = Int(from_bow)
  angle.sign() * min(angle.abs(), half_turn - angle.abs())
}

pub fn lean_in(open_wind: Vector, heading: Angle) -> Lean {
  proved require is_air(open_wind.x, open_wind.y)
  claim never panics

  lean_of(turn_between(heading, Vector { x: -open_wind.x, y: -open_wind.y }.bearing()))
}

pub type Tack { pub readonly side: Side, pub readonly lean: Lean }
  // Every tack or gybe counts, by the time that the wind is past the margin.
  claim if @lean.abs() > tack_margin { (@side is :port) == (@lean < 0) }

// A boat starts at rest and in no shadow, so its first vane shows the open wind.
pub fn Tack.new(vane: i16) -> Tack {
  claim (result.side is :port) == (vane < 0)

  Tack { side: if vane < 0 { :port } else { :starboard }, lean: lean_of(vane) }
}

// The tack at the end of the next tick. `tack_after` in fast/judges.stet mirrors this.
pub fn Tack.after(self, lean: Lean, vane: i16) -> Tack {
  claim result.lean == lean

  // Whatever the vane does, a boat only changes tack as the open wind moves to its new side.
  claim if result.side != @side {
    if result.side is :port { lean < @lean } else { lean > @lean }
  }

  // Within the margin, a change counts when the vane shows it, as long as the open wind bears that
  // out. It has to be swinging that way, and be across by the next tick at this rate.
  swing = lean - @lean
  side: Side = if lean.abs() > tack_margin {
    if lean < 0 { :port } else { :starboard }
  } else if vane < 0 and swing < 0 and lean + swing <= 0 {
    :port
  } else if vane >= 0 and swing > 0 and lean + swing >= 0 {
    :starboard
  } else {
    @side
  }

  Tack { side, lean }
}
