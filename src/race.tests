import random
import ./course { Buoy, Line }
import ./plain/rules { Rule }
import ./plain/voyage { Voyage }
import ./referee { Call, calls_from_tracks }
import ./replay { expect_shorter_report }
import ./samples { RaceInputs, any_race, any_straight_start, at, helmsman, two_laps }

fn expect_plain_race(inputs: RaceInputs) {
  RaceInputs { course, weather, programs, settings } = inputs
  expect fast.race(course, weather, programs, SailingSettings(settings))
    == plain.race(course, weather, programs, SailingSettings(settings))
}

test "a small fleet's race is the plain one" (seed: u32) {
  var rng = random.new(seed)
  (boats, ticks) = (rng.below(7), rng.below(300))
  expect_plain_race(any_race(edit rng, boats, ticks))
}

test "a fleet of several rows has the plain race" (seed: u32) {
  var rng = random.new(seed)
  boats = rng.between(15, 35)
  expect_plain_race(any_race(edit rng, boats, 60))
}

test "a race with any tolerance is the plain one, with shorter tracks" (seed: u32) {
  var rng = random.new(seed)
  boats = [rng.below(7), rng.between(15, 20)][Int(rng.chance(0.2))]
  ticks = rng.below(if boats < 7 { 300 } else { 80 })
  RaceInputs { course, weather, programs, settings } = any_race(edit rng, boats, ticks)
  tolerance = [1, 10_000, rng.between(1, 300), rng.between(1, 10_000)][rng.below(4)]
  report = race(course, weather, programs, Settings { ..settings, tolerance })
  whole = plain.race(course, weather, programs, SailingSettings(settings))
  expect_shorter_report(course, report, whole, tolerance)
}

// Returns the race's penalties, once it has checked all that the tracks can show.
fn expect_true_to_its_tracks(inputs: RaceInputs) -> List<Call> {
  RaceInputs { course, weather, programs, settings } = inputs
  report = race(course, weather, programs, settings)
  calls = report.penalties.map(foul => {
    Call { tick: foul.tick, rule: foul.rule, offender: foul.offender, priority: foul.priority }
  })

  last_tick = settings.time_limit / 100ms
  expect calls.filter(call => call.tick < last_tick) == calls_from_tracks(course, weather, report)

  for standing in report.order {
    track = report.tracks[standing.boat]
    expect track.map(fix => fix.tick) == List.filled_by(track.size, tick => tick)

    var voyage = Voyage(course)
    for tick in 1..track.size {
      expect voyage.is_racing()
      voyage.follow(course, track[tick - 1].position, track[tick].position, tick)
      expect (Int(track[tick].helm.rudder) - track[tick - 1].helm.rudder).abs() <= 48
      expect (Int(track[tick].helm.winch) - track[tick - 1].helm.winch).abs() <= 6
    }

    time_added = settings.penalty * calls.count(call => call.offender == standing.boat)
    expect standing.outcome == voyage.outcome(course, track[track.size - 1].position, time_added)
    expect not voyage.is_racing() or track.size == last_tick + 1
  }

  calls
}

test "a race's penalties and outcomes are those that its tracks call for" (seed: u32) {
  var rng = random.new(seed)
  boats = [rng.below(7), rng.between(15, 20)][Int(rng.chance(0.2))]
  ticks = rng.below(if boats < 7 { 300 } else { 80 })
  _ = expect_true_to_its_tracks(any_race(edit rng, boats, ticks))
}

// The boats start head to wind or with it dead astern, and each steers hard from the first tick.
test "at a crowded start, the penalties are those that the tracks call for" (seed: u32) {
  var rng = random.new(seed)
  (boats, ticks) = (rng.between(2, 20), rng.between(20, 70))
  inputs = any_race(edit rng, boats, ticks)
  programs = List.filled_by(boats, _ => helmsman(rng.between(-127, 127)))
  weather = Weather { ..inputs.weather, from: 0, speed: 10_000 }
  _ = expect_true_to_its_tracks(RaceInputs { ..inputs, weather, programs })
}

test "in a steady wind, a boat that never steers is never penalized for tacking" (seed: u32) {
  var rng = random.new(seed)
  boats = rng.between(2, 20)
  inputs = any_straight_start(edit rng, boats, 200)
  report = race(inputs.course, inputs.weather, inputs.programs, inputs.settings)
  for foul in report.penalties.filter(foul => foul.rule is :tacking) {
    track = report.tracks[foul.offender]
    expect track[..=foul.tick].any(fix => fix.heading != track[0].heading)
  }

  _ = expect_true_to_its_tracks(inputs)
  expect_plain_race(inputs)
}

test "each of the five rules is checked against some race's tracks" {
  var rng = random.new(1), calls = List<Call>()
  for _ in 0..24 {
    // Boats need a longer course to overtake each other.
    inputs = RaceInputs { ..any_race(edit rng, 15, 1200), course: two_laps() }
    calls.append(expect_true_to_its_tracks(inputs))
  }

  for rule in Rule.all { expect calls.count(call => call.rule == rule) >= 5 }
}

// Two to five buoys in a patch 6 m square, just beyond the start line.
fn any_cluster(edit rng: random.Rng) -> Course {
  line = Line { from: at(5, 10), to: at(25, 10) }
  loop {
    buoys = List.filled_by(rng.between(2, 5), _ => {
      position = at(rng.between(12, 18), rng.between(14, 20))
      Buoy { position, side: if rng.chance(0.5) { :port } else { :starboard } }
    })

    return Course(at(30, 30), line, buoys, line) catch _ { continue }
  }
}

test "among close buoys, the penalties are those that the tracks call for" (seed: u32) {
  var rng = random.new(seed)
  inputs = RaceInputs { ..any_race(edit rng, 6, 400), course: any_cluster(edit rng) }
  _ = expect_true_to_its_tracks(inputs)
  expect_plain_race(inputs)
}

test "any fleet that's entered backward, from the line's other end, has the same race" (seed: u32) {
  var rng = random.new(seed)
  boats = rng.between(1, 20)
  RaceInputs { course, weather, programs, settings } = any_race(edit rng, boats, rng.below(120))
  start = Line { from: course.start.to, to: course.start.from }
  backward = Course(course.far_corner, start, course.buoys, course.finish)
  first = race(course, weather, programs, settings)
  second = race(backward, weather, programs.reversed(), settings)

  expect first.tracks == second.tracks.reversed()
  expect first.order.sorted_by(standing => Int(standing.boat)).map(standing => standing.place)
    == second.order.sorted_by(standing => -standing.boat).map(standing => standing.place)

  last = boats - 1
  expect first.penalties.map(foul => (foul.tick, foul.rule.name, Int(foul.offender))).sorted()
    == second.penalties.map(foul => (foul.tick, foul.rule.name, last - foul.offender)).sorted()
}
