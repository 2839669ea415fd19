// The package as a caller sees it. The helpers come first, and then the tests, by subject.

import random
import ./src/samples { at, buoy, triangle }

// ---- Programs

fn program(source: Str) -> Program { Program(assemble(source)) }

// It steers straight for its target with the sail out, which is enough on a run.
const runner = """
  load 255
  store winch
  load [buoy_bearing]
  scale 64
  store rudder
  wait
  """

// It lets the sail out, and never steers.
fn drifter() -> Program { program("load 255\nstore winch") }

// They turn toward each other at once. Both start on port tack, and the second gybes.
fn turners() -> List<Program> {
  [-127, 127].map(rudder => program("load {rudder}\nstore rudder\nwait"))
}

fn three_speeds() -> List<Program> { [drifter(), program("load 140\nstore winch"), Program([])] }

// ---- Courses and weather

const steady = Weather { gusts: 0 }
const steady_gale = Weather { gusts: 0, speed: 10_000 }

// A run of 30 m in a north wind.
fn downwind(buoys: [Buoy] = []) -> Course {
  start = Line { from: at(40, 80), to: at(60, 80) }
  Course(at(100, 100), start, buoys, Line { from: at(40, 50), to: at(60, 50) })
}

// A run of 40 m in a north wind, from a start line of this many meters.
fn long_run(width: Int) -> Course {
  start = Line { from: at(30 - width / 2, 50), to: at(30 + width / 2, 50) }
  Course(at(60, 60), start, [], Line { from: at(20, 10), to: at(40, 10) })
}

// A run toward the south-southwest. The first boat gybes and turns into the second, which never
// steers.
fn slanting_run() -> (Course, List<Program>) {
  start = Line { from: at(38, 50), to: at(42, 50) }
  course = Course(at(60, 60), start, [], Line { from: at(18, 30), to: at(38, 30) })
  swerver = """
    load 255
    store winch
    load 48
    store rudder
    wait
    load -127
    store rudder
    stay: jump stay
    """

  (course, [program(swerver), program("load 255\nstore winch\nwait")])
}

// ---- Reading a report

fn finish_of(report: Report, number: Int) -> Finish {
  standing =
    report.order.first_where(standing => standing.boat == number) else panic("no such boat")
  :finished(finish) = standing.outcome else panic("boat {number} didn't finish")
  finish
}

fn calls(report: Report) -> List<(Int, Rule, Int, Int)> {
  report.penalties.map(foul => (foul.tick, foul.rule, Int(foul.offender), Int(foul.priority)))
}

fn distances_left(report: Report) -> List<(Int, Int)> {
  report.order.map(standing => {
    :unfinished(progress) = standing.outcome else panic("boat {standing.boat} finished")
    (Int(standing.boat), progress.distance_left)
  })
}

fn run_made(track: [Fix]) -> Int { track[0].position.y - track[track.size - 1].position.y }

// ---- Entries and their controllers

test "every boat's controller gets the same cycles in every tick" {
  // It never waits, and lets the winch out a step in every three cycles.
  counter = program("add 1\nstore winch")
  settings = Settings { cycles_per_tick: 9, time_limit: 5s }
  for track in race(triangle(), steady, List.filled(5, counter), settings).tracks {
    expect track.map(fix => Int(fix.helm.winch)) == List.filled_by(51, tick => 3 * tick)
  }
}

test "only a program that fills the controller starts again for free" {
  (pairs, expected) = each((128, [127, 128, 200]), (127, [127, 127, 199]))
  counter = program("add 1\nstore winch\n".repeat(pairs))
  settings = Settings { cycles_per_tick: 2, time_limit: 20s }
  track = race(long_run(20), steady, [counter], settings).tracks[0]
  expect [127, 128, 200].map(tick => Int(track[tick].helm.winch)) == expected
}

test "a program's text may end in a label or have CR LF, but not capitals or early names" {
  expect assemble("jump end\nend:") == [12, 1]
  expect assemble("load [-1]\r\nwait\r\n") == [17, 255, 0, 0]
  expect assemble("x = y\ny = 1") fails BadSource { line: 1, problem: :bad_value(_) }
  expect assemble("LOAD 1") fails BadSource { line: 1, problem: :unknown_operation(_) }
}

test "random bytes can race in any weather" (seed: u32, weather: Weather) {
  var rng = random.new(seed), programs = List<Program>()
  for _ in 0..6 { programs.push(Program(rng.bytes(2 * rng.below(257)))) }
  report = race(triangle(), weather, programs, Settings { time_limit: 10s })
  expect report.order.size == 6 and report.tracks.all(track => track.size == 101)
}

test "a fleet has to fit on the start line, and may be empty" {
  idle = Program([])
  instant = Settings { time_limit: 0s }
  expect race(downwind(), steady, List.filled(10, idle), instant).order.size == 10
  expect race(downwind(), steady, List.filled(11, idle)) fails CrowdedStart {
    boats: 11,
    room_for: 10,
  }

  expect race(downwind(), steady, []).order.is_empty()
}

// ---- Wind

test "a boat in another's shadow is slowed, and the one upwind isn't" {
  // The start line lies along the wind, so one boat starts 3 m directly behind the other.
  start = Line { from: at(50, 86), to: at(50, 80) }
  course = Course(at(100, 100), start, [], Line { from: at(40, 10), to: at(60, 10) })
  brief = Settings { time_limit: 5s }
  alone = race(course, steady, [program(runner)], brief).tracks[0]
  pair = race(course, steady, [program(runner), program(runner)], brief).tracks

  expect run_made(pair[0]) == run_made(alone)
  expect run_made(pair[1]) < run_made(alone) * 3 / 4
}

test "a dead calm counts as a north wind, and a stopped boat can turn" {
  start = Line { from: at(10, 20), to: at(10, 40) }
  course = Course(at(60, 60), start, [], Line { from: at(50, 20), to: at(50, 40) })
  calm = Weather { from: degrees(each(0, 90, 200)), speed: 0, gusts: 0 }
  spinner = program("load 127\nstore rudder")
  track = race(course, calm, [spinner], Settings { time_limit: 10s }).tracks[0]
  (first, last) = (track[0], track[track.size - 1])
  expect first.heading == 16_384 and first.vane == -16_384 and last.heading == 33_534
  expect first.position == at(10, 30) and last.position == at(10, 30)
}

// ---- Buoys and the finish

test "a boat's track runs from its berth to the tick in which it crosses the line" {
  report = race(downwind(), steady, [program(runner)])
  track = report.tracks[0]
  elapsed = finish_of(report, 0).elapsed
  expect track[0].position == at(50, 80)
  expect track[track.size - 2].position.y > 50_000 >= track[track.size - 1].position.y
  expect tick_length * (track.size - 2) < elapsed < tick_length * (track.size - 1)
}

test "crossing the line doesn't finish a boat that has missed a buoy" {
  // Neither boat steers, so they pass on opposite sides of the buoy.
  drifters = List.filled(2, drifter())
  report = race(downwind([buoy(50, 65, :starboard)]), steady, drifters, Settings { time_limit: 1m })
  expect report.order[0] is Standing { boat: 1, outcome: :finished(_), .. }
  expect report.order[1]
    is Standing { boat: 0, outcome: :unfinished(Progress { buoys: 0, .. }), .. }
  expect report.tracks[0].size == 601 and report.tracks[0][600].position.y < 45_000
}

test "a boat can pass the last buoy and then finish, in the same tick" {
  // The finish slants, so the eastern boat meets it 10 cm after the buoy's gate.
  finish = Line { from: Point { x: 60_000, y: 50_900 }, to: Point { x: 40_000, y: 46_900 } }
  course = Course(at(100, 100), downwind().start, [buoy(50, 50, :starboard)], finish)
  drifters = List.filled(2, drifter())
  report = race(course, Weather { gusts: 0, speed: 10_000 }, drifters, Settings { time_limit: 1m })

  track = report.tracks[1]
  expect report.order[0] is Standing { boat: 1, outcome: :finished(_), .. }
  expect track[track.size - 2].position.y > 50_000 and track[track.size - 1].position.y < 49_900
}

// ---- Running out of time

test "the time limit is rounded down to a tick" {
  (time_limit, last_tick) = each((99ms, 0), (1699ms, 16), (1799ms, 17))
  report = race(long_run(4), steady_gale, turners(), Settings { time_limit })
  expect report.tracks.map(track => track.size - 1) == [last_tick, last_tick]
  expect calls(report) == if last_tick == 17 { [(17, :tacking, 1, 0)] } else { [] }
}

test "a penalty doesn't move a boat that runs out of time" {
  report = race(long_run(4), steady_gale, turners(), Settings { time_limit: 5s, penalty: 1h })
  expect report.penalties.map(foul => Int(foul.offender)) == [1]
  expect report.order.map(standing => standing.place) == [1, 1]
  expect distances_left(report) == [(0, 40_687), (1, 40_687)]
}

test "when time runs out, the boat that's nearest the finish line is first" {
  report = race(long_run(20), steady, three_speeds(), Settings { time_limit: 47s })
  expect distances_left(report) == [(0, 319), (1, 5206), (2, 24_084)]
}

test "a boat that's beyond the finish line's end is measured to that end" {
  course = Course(at(60, 60), long_run(20).start, [], Line { from: at(10, 10), to: at(42, 34) })
  report = race(course, steady, List.filled(4, Program([])), Settings { time_limit: 0s })
  expect distances_left(report) == [(3, 16_620), (2, 18_607), (1, 21_500), (0, 24_500)]
}

test "boats that pass outside the finish line are measured back to it" {
  course = Course(at(60, 60), long_run(20).start, [], Line { from: at(28, 10), to: at(32, 10) })
  (drifters, settings) = (List.filled(2, drifter()), Settings { time_limit: 90s })
  report = race(course, steady, drifters, settings)
  expect report.tracks.map(track => track[track.size - 1].position) == [at(25, 0), at(35, 0)]
  expect report.order.map(standing => standing.place) == [1, 1]
  expect distances_left(report) == [(0, 10_440), (1, 10_440)]

  scores = series(course, steady, drifters, 36, settings)
  expect scores.map(score => (score.points, score.wins)) == [(36, 0), (36, 0)]

  rows = contest(drifters, [Stage { course, weather: steady, races: 1, settings }])
  expect rows.map(row => (row.rank, row.net_points, row.wins)) == [(1, 3, 0), (1, 3, 0)]
}

test "a series and a contest place boats by their distances from the finish line too" {
  (course, settings) = (long_run(20), Settings { time_limit: 47s })
  scores = series(course, steady, three_speeds(), 36, settings)
  expect scores.map(score => score.points) == [36, 72, 108]

  rows = contest(three_speeds(), [Stage { course, weather: steady, races: 1, settings }])
  expect rows.map(row => (Int(row.entry), row.results[0].place)) == [(0, 1), (1, 2), (2, 3)]
}

// ---- Right of way

test "boats that meet are penalized, and it's added to the offender's time" {
  report = race(downwind(), steady, [program(runner), program(runner)], Settings { penalty: 7s })
  [penalty] = report.penalties else panic("expected one penalty")
  expect (penalty.rule, penalty.offender, penalty.priority) == (:port_tack, 0, 1)
  expect finish_of(report, 0).corrected == finish_of(report, 0).elapsed + 7s
  expect finish_of(report, 1).corrected == finish_of(report, 1).elapsed
  expect report.order.map(standing => Int(standing.boat)) == [1, 0]
}

test "nobody is hailed until the first tick ends" {
  // Each boat turns for as long as it's hailed.
  listener = program("load [hail_range]\nsub 127\nstore rudder\nwait")
  start = Line { from: at(50, 84), to: at(50, 80) }
  course = Course(at(100, 100), start, [], downwind().finish)
  tracks = race(course, steady, [listener, listener], Settings { time_limit: each(1s, 5s) }).tracks
  expect tracks.map(track => Int(track[1].helm.rudder)) == [0, 0]
  expect tracks.map(track => Int(track[2].helm.rudder)) == [-48, 0]
}

test "when two boats gybe in the same tick, the one that's now on port tack keeps clear" {
  // They edge apart for 4 s, and then turn in on each other.
  swerving = """
    load 255
    store winch
    load [clock]
    sub 40
    jump_plus turn_in
    load away
    jump steer
    turn_in: load toward
    steer: store rudder
    wait
    """

  west = program("away = 2\ntoward = -60\n{swerving}")
  east = program("away = -2\ntoward = 60\n{swerving}")
  start = Line { from: at(48, 80), to: at(52, 80) }
  course = Course(at(100, 100), start, [], downwind().finish)
  report = race(course, steady_gale, [west, east], Settings { time_limit: 7s })

  expect report.tracks[0][41].vane >= 0 and report.tracks[0][42].vane < 0
  expect report.tracks[1][41].vane < 0 and report.tracks[1][42].vane >= 0
  expect report.penalties.map(foul => (foul.tick, foul.rule, Int(foul.offender)))
    == [(50, :port_tack, 0)]
}

test "a gybe in the first tick counts" {
  report = race(long_run(4), steady_gale, turners(), Settings { time_limit: each(3s, 5s) })
  expect calls(report) == [(17, :tacking, 1, 0)]
}

test "a gybe in the first tick counts in a series" {
  scores = series(long_run(4), steady_gale, turners(), 36, Settings { time_limit: 5s })
  expect scores.map(score => score.penalties) == [0, 18]
}

test "a boat that holds its heading straight downwind doesn't gybe" {
  (course, fleet) = slanting_run()
  weather = Weather { from: degrees(each(30, 31)), speed: 4000, gusts: 0 }
  report = race(course, weather, fleet, Settings { time_limit: each(4s, 5s) })
  expect calls(report) == [(34, :port_tack, 0, 1)]
}

test "a boat that holds its heading straight downwind doesn't gybe in a series" {
  (course, fleet) = slanting_run()
  weather = Weather { from: degrees(31), speed: 4000, gusts: 0 }
  scores = series(course, weather, fleet, 36, Settings { time_limit: 5s })
  expect scores.map(score => score.penalties) == [18, 0]
}

test "a gust can gybe a boat that doesn't steer" {
  fleet = [program("load 255\nstore winch\nload -4\nstore rudder"), drifter()]
  minute = Settings { time_limit: 60s }
  gusty = race(long_run(4), Weather { gusts: 12, seed: 4 }, fleet, minute)
  expect calls(gusty) == [(124, :tacking, 1, 0)]
  expect gusty.tracks[1].all(fix => fix.heading == 32_768)
  expect calls(race(long_run(4), steady, fleet, minute)) == [(133, :windward_boat, 1, 0)]
}

// ---- Shorter tracks

test "a tolerance is from 0 to 10 m, and is 0 unless it's given" {
  expect Settings {}.tolerance == 0
  expect [-1, 0, 10_000, 10_001].map(distance => Tolerance.of(distance)) == [none, 0, 10_000, none]
}

test "a run of 40 m needs only a few fixes, with a tolerance of a meter" {
  start = Line { from: at(20, 50), to: at(40, 50) }
  course = Course(at(60, 60), start, [], Line { from: at(20, 10), to: at(40, 10) })
  report = race(course, Weather { seed: 7 }, [program(runner)], Settings { tolerance: 1000 })
  expect finish_of(report, 0).corrected == 35.2216s

  track = report.tracks[0]
  expect track.size <= 10
  expect track.first() is some(Fix { tick: 0, position: Point { x: 30_000, y: 50_000 }, .. })
  expect track.last() is some(Fix { tick: 353, position: Point { x: 30_000, y: 9906 }, .. })
}

test "a penalty in the last tick has no next fix to keep" {
  report = race(long_run(4), steady_gale, turners(), Settings { time_limit: 1.7s, tolerance: 250 })
  expect report.penalties.map(foul => foul.tick) == [17]
  expect report.tracks.all(track => track.last()?.tick == 17)
}

// ---- Series

test "a caller can ask who has each berth, and with no programs nobody does" {
  expect lineup(0, 6, 0) == [0, 1, 2, 3, 4, 5]
  expect lineup(0, 6, 2) == [2, 3, 4, 5, 0, 1]
  expect lineup(0, 0, each(0, 1, 7)) == []
  expect lineup(0, 1, each(0, 1, 7)) == [0]
}

test "a series gives each berth to each program in turn, and scores follow the program" {
  // The two runners always meet, and the one from the western berth is penalized.
  expect List.filled_by(3, number => lineup(0, 2, number)) == [[0, 1], [1, 0], [1, 0]]
  scores = series(downwind(), steady, [program(runner), program(runner)], 3)
  expect scores == [
    Score { points: 4, wins: 2, finishes: 3, penalties: 1 },
    Score { points: 5, wins: 1, finishes: 3, penalties: 2 },
  ]
}

test "a series adds up the races that could be sailed one by one" {
  (fast, slow, stuck) = (program(runner), Program([]), program("load 127\nstore rudder"))
  settings = Settings { time_limit: 45s }
  var points = [0; 3]
  for number in 0..4 {
    entries = lineup(70, 3, number)
    programs = entries.map(entry => [stuck, fast, slow][entry])
    report = race(downwind(), Weather { seed: u64(70 + number) }, programs, settings)
    for standing in report.order { points[entries[standing.boat]] += standing.place }
  }

  scores = series(downwind(), Weather { seed: 70 }, [stuck, fast, slow], 4, settings)
  expect scores.map(score => score.points) == points.map(total => total)
  expect scores[0].finishes == 0 and scores[1].wins == 4
}

test "nobody wins a race that nobody finishes, and a series may be empty" {
  idle = Program([])
  expect series(downwind(), steady, [idle], 2, Settings { time_limit: 1s }) == [Score { points: 2 }]
  expect series(downwind(), steady, [idle], 0) == [Score {}]
  expect series(downwind(), steady, [], 2) == []
  expect series(downwind(), steady, List.filled(11, idle), 2) fails CrowdedStart { .. }
}

// ---- Contests

test "a caller can ask for a race's groups, and the draw's seed is 0 unless it's given" {
  stages = [Stage { course: downwind(), weather: Weather { seed: 9 }, races: 7, limit: 3 }]
  expect groups(6, stages, 6) == [[0, 1, 3], [5, 4, 2]]
  expect groups(6, stages, 6, seed: 7).flat_map(group => group) == lineup(7, 6, 6)
}

test "finishers that tie in a contest share the place, its points and the win" {
  // They drift side by side, out of each other's wind.
  drifters = List.filled(2, drifter())
  rows = contest(drifters, [Stage { course: downwind(), weather: steady, races: 1 }])
  expect rows.map(row => (row.rank, row.net_points, row.wins)) == [(1, 1, 1), (1, 1, 1)]
}

// ---- Refusals

test "a refusal says what's wrong" {
  expect "{BadProgram.too_long(600)}" == "the program has 600 bytes, and only 512 fit"
  expect "{BadCourse.tangled(0, 2)}" == "the gates of buoys 0 and 2 meet"
  expect "{CrowdedStart { boats: 11, room_for: 10 }}"
    == "the start line has room for 10 of the 11 boats"
  expect "{BadContest.zero_limit(1)}" == "stage 1 has a limit of 0 boats"
  expect "{BadContest.too_many_discards}" == "the discards would leave no race"
}
