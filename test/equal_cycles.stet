// Enters a program that only finishes if it's given exactly the right cycles in every tick, in
// fleets and series of the sizes at which the package changes its way of sailing them.

import regatta { Course, Line, Point, Program, Settings, Weather }

// It reads the clock in the last cycle of each tick and in the first of the next. If the two
// readings aren't one apart, it goes round in circles.
fn auditor(cycles: Int) -> Program {
  source = """
    load 255
    store winch
    add 0
    again:
    {delay(cycles - 4)}
    load [clock]
    sub [clock]
    add 1
    jump_zero again
    load 127
    stuck: store rudder
    jump stuck
    """

  Program(regatta.assemble(source))
}

// Instructions that take this many cycles.
fn delay(cycles: Int) -> Text {
  var source = "", left = cycles
  while left > 257 {
    rounds = min((left - 1) / 257, 128)
    source.add("load {rounds - 1}\nouter_{left}: store 0\n{countdown(126, left)}")
    source.add("load [0]\nsub 1\njump_plus outer_{left}\n")
    left -= 1 + 257 * rounds
  }

  if left >= 3 {
    source.add(countdown((left - 1) / 2, left))
    left = (left - 1) % 2
  }

  source + "add 0\n".repeat(left)
}

// It takes two cycles for each round, and one more.
fn countdown(rounds: Int, label: Int) -> Text {
  "load {rounds - 1}\ninner_{label}: sub 1\njump_plus inner_{label}\n"
}

// A run of 6 m, which takes under four seconds in this wind.
const start = Line { from: Point { x: 0, y: 16_000 }, to: Point { x: 400_000, y: 16_000 } }
const finish = Line { from: Point { x: 0, y: 10_000 }, to: Point { x: 400_000, y: 10_000 } }
const gale = Weather { speed: 10_000, gusts: 0 }

// Every boat has to finish if `given` is the cycles that it expects, and otherwise none may.
fn audit(boats: Size, expected: Int, given: Int, time_limit: Duration) {
  course = Course(Point { x: 400_000, y: 30_000 }, start, [], finish)
  fleet = List.filled(boats, auditor(expected))
  settings = Settings { cycles_per_tick: u16(given), time_limit }
  case = "{boats} boats that expect {expected} cycles and get {given}"

  order = regatta.race(course, gale, fleet, settings).order
  if order.any(standing => (standing.outcome is :finished(_)) != (given == expected)) {
    panic("a race of {case}")
  }

  // The most races fill both halves of some squads, and part of another.
  for races in [2, 33, if boats * given < 5000 { 290 } else { 0 }] {
    finishes = if given == expected { races } else { 0 }
    scores = regatta.series(course, gale, fleet, races, settings)
    if scores.any(score => score.finishes != finishes) { panic("{races} races of {case}") }
  }
}

fn main() {
  for boats in [1, 2, 13, 16, 17, 33, 64, 65] {
    for cycles in [5, 63, 64, 65, 128, 301, 1000] {
      for time_limit in [4.9s, 6s] { audit(boats, cycles, cycles, time_limit) }
    }
  }

  audit(3, 65_535, 65_535, 6s)

  // This shows that one cycle too many or too few would have been noticed.
  for cycles in [64, 301] {
    for given in [cycles - 1, cycles + 1] { audit(3, cycles, given, 6s) }
  }
}
