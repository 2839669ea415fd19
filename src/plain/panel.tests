import ../geometry { Vector, degrees }
import ../samples { at }

// A boat at rest that's pointing east, in a north wind.
fn panel_for(target: Target, hail: Point?) -> [u8; 256] {
  var boat = Boat(at(50, 50), degrees(90)), memory = [u8(7); 256]
  boat.feel(Vector { x: 0, y: -3000 })
  show_readings(edit memory, boat, target, hail, 258)
  memory
}

test "the instruments, worked by hand" {
  memory = panel_for(Target { position: at(50, 40), side: :port }, at(47, 50))
  expect memory[0xf0..0xfb].map(byte => Int(i8.wrap(byte)))
    == [-64, 30, 64, 0, 64, 40, -1, -128, 30, 0, 2]
}

test "far things read as full scale, and the finish has no side" {
  memory = panel_for(Target { position: at(500, 50), side: none }, none)
  expect memory[0xf4..0xf9] == [0, 127, 0, 0, 127]
}

test "the rest of memory is left to the program" {
  memory = panel_for(Target { position: at(50, 50), side: :starboard }, at(50, 50))
  expect memory[..0xf0].all(byte => byte == 7) and memory[0xfb..].all(byte => byte == 7)
}

test "the rudder's order is signed, and the winch's isn't" {
  var memory = [u8(0); 256]
  memory[0xfe] = 0xf0
  memory[0xff] = 0xf0
  expect read_order(memory) == Helm { rudder: -16, winch: 240 }
}
