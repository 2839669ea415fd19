// Twelve entries for the benchmarks, and three courses to sail them on.

import regatta { Buoy, Course, Line, Point, Program }

const coot: Str = embed "../demo/skippers/coot.asm"
const grebe: Str = embed "../demo/skippers/grebe.asm"
const tern: Str = embed "skippers/tern.asm"

pub fn fleet() -> List<Program> { sources().map(source => Program(regatta.assemble(source))) }

// The programs have 50 to 250 instructions. Three never wait, and the last never finishes.
fn sources() -> List<Text> {
  [
    smoothed(coot),
    grebe,
    tern,
    with_log(tuned(coot, 26, 40)),
    with_drills(tuned(grebe, 25, 48), 14),
    with_drills(tuned(tern, 23, 42), 12),
    never_waiting(smoothed(tuned(coot, 25, 46))),
    with_drills(tuned(coot, 22, 50), 19),
    never_waiting(tuned(grebe, 26, 42)),
    with_log(tuned(tern, 25, 47)),
    never_waiting(with_drills(tuned(tern, 26, 45), 6)),
    smoothed(coot).replace("add [buoy_bearing]", "sub [buoy_bearing]"),
  ]
}

fn tuned(source: Str, close_hauled: Int, layline: Int) -> Text {
  source
    .replace("close_hauled = 24", "close_hauled = {close_hauled}")
    .replace("layline = 44", "layline = {layline}")
}

fn never_waiting(source: Str) -> Text { source.replace("  wait\n", "") }

// Mixes a quarter of the last order to the rudder into each new one.
fn smoothed(source: Str) -> Text {
  mixing = " scale 96\n scale 12\n store spare\n load [rudder]\n scale 4\n add [spare]"
  source.replace("  scale 96", mixing)
}

// Keeps its last 16 speeds, and a checksum of its headings.
fn with_log(source: Str) -> Text {
  logging = """
      store winch
      load [clock]
      mask 15
      add 64
      store 10
      load [boat_speed]
      store [10]
      load [11]
      flip [compass]
      add 29
      store 11
    """

  source.replace("  store winch", logging)
}

// Every 64 ticks it runs one of several drills, which ease or harden the sail a little.
fn with_drills(source: Str, count: Int) -> Text {
  var drills = "drill:\n load [13]\n add 1\n mask 31\n store 13\n"
  for number in 0..count {
    drills.add("""
       jump_zero drill_{number}
       sub 1

      """)
  }

  drills.add(" jump drilled\n")
  for number in 0..count {
    drills.add("""
      drill_{number}:
       load [{if number % 2 == 0 { "wind_speed" } else { "boat_speed" }}]
       scale {number % 3 + 1}
       add [12]
       scale 8
       min {number % 5 + 2}
       store 12
       jump drilled

      """)
  }

  trimming = " add [12]\n store winch\n load [clock]\n mask 63\n jump_zero drill\ndrilled:"
  source.replace("  store winch", trimming).replace("load 255", "load 240") + drills
}

fn meters(x: Int, y: Int) -> Point { Point { x: x * 1000, y: y * 1000 } }

// A course for a north wind, with three, four or five buoys.
pub fn course(buoys: Int) -> Course {
  marks: List<Point> = match buoys {
    3 => [meters(60, 80), meters(20, 50), meters(60, 14)]
    4 => [meters(60, 80), meters(30, 72), meters(22, 30), meters(60, 14)]
    else => [meters(66, 78), meters(44, 86), meters(20, 60), meters(26, 24), meters(60, 14)]
  }

  line = Line { from: meters(45, 30), to: meters(75, 30) }
  Course(meters(110, 100), line, marks.map(position => Buoy { position, side: :port }), line)
}
