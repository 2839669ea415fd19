// Whole races between the club's skippers, checked through the package's public face.

import regatta { Fix, Report, Weather }
import ../test/support/fixtures { coots_then_grebes }

fn distance_squared(a: Fix, b: Fix) -> Int {
  (a.position.x - b.position.x).pow(2) + (a.position.y - b.position.y).pow(2)
}

// How many times a track, closed by a straight line, goes counterclockwise around a point.
fn windings(track: [Fix], center: Point) -> Int {
  var total = 0
  for step, fix in track {
    (from, to) = (fix.position, track[(step + 1) % track.size].position)
    if (from.x <= center.x) == (to.x <= center.x) { continue }
    turn = (from.x - center.x) * (to.y - center.y) - (from.y - center.y) * (to.x - center.x)
    if to.x <= center.x and turn > 0 { total += 1 }
    if to.x > center.x and turn < 0 { total -= 1 }
  }

  total
}

fn sample_race(wind_from: Int) -> Report {
  regatta.race(course(), Weather { from: regatta.degrees(wind_from), seed: 1 }, fleet())
}

test "the demo's race has a fix for each tick from 0" {
  tracks = sample_race(0).tracks
  expect tracks.sum(track => track.size) == 14_676
  for boat, last_tick in [2384, 2590, 2336, 2461, 2360, 2539] {
    expect tracks[boat].map(fix => fix.tick) == List.filled_by(last_tick + 1, tick => tick)
  }
}

test "in any wind, every skipper finishes, on a track that goes around every buoy" {
  report = sample_race(each(0, 90, 180, 270))
  expect report.order.all(standing => standing.outcome is :finished(_))
  for track in report.tracks {
    expect course().buoys.all(buoy => windings(track, buoy.position) >= 1)
  }
}

test "the penalties are exactly the contacts that the tracks show" {
  report = sample_race(each(0, 90, 180, 270))
  var contacts = List<(Int, Int, Int)>()
  for second, b in report.tracks {
    for first, a in report.tracks[..second] {
      // A boat's last fix is past the finish, where the umpire has stopped watching it.
      var is_clear = true
      for tick in 1..min(a.size, b.size) - 1 {
        gap = distance_squared(a[tick], b[tick])
        if is_clear and gap <= 700 * 700 { contacts.push((tick, first, second)) }
        is_clear = gap > 2000 * 2000 or (is_clear and gap > 700 * 700)
      }
    }
  }

  called = report.penalties.map(foul => {
    (foul.tick, Int(min(foul.offender, foul.priority)), Int(max(foul.offender, foul.priority)))
  })

  expect contacts.size > 0 and called.sorted() == contacts.sorted()
}

test "entering the fleet backward, from the line's other end, gives the same race" {
  forward = course()
  start = Line { from: forward.start.to, to: forward.start.from }
  backward = Course(forward.far_corner, start, forward.buoys, forward.finish)
  weather = Weather { seed: each(1, 2, 3) }
  first = regatta.race(forward, weather, fleet())
  second = regatta.race(backward, weather, fleet().reversed())

  expect first.tracks == second.tracks.reversed()
  expect first.order.map(standing => standing.outcome)
    == second.order.map(standing => standing.outcome)
  expect first.penalties.map(foul => (foul.tick, foul.rule, Int(foul.priority)))
    == second.penalties.map(foul => (foul.tick, foul.rule, 5 - Int(foul.priority)))
}

test "two Grebes that stall side by side get going again" {
  report = regatta.race(course(), Weather { speed: 10_000, seed: 178 }, fleet())
  expect report.order.all(standing => standing.outcome is :finished(_))
}

test "the skippers can sail a slalom, and two laps with the buoys to starboard" {
  (top, bottom) = (meters(60, 80), meters(60, 14))
  slalom: List<Buoy> = [
    Buoy { position: top, side: :port },
    Buoy { position: meters(40, 65), side: :port },
    Buoy { position: meters(50, 50), side: :starboard },
    Buoy { position: meters(30, 15), side: :port },
  ]

  laps = [top, bottom, top, bottom].map(position => Buoy { position, side: :starboard })
  club = course()
  layout = Course(club.far_corner, club.start, each(slalom, laps), club.finish)
  report = regatta.race(layout, Weather {}, fleet()[..2])
  expect report.order.all(standing => standing.outcome is :finished(_))
}

test "the boat that reaches the second of two close buoys first has room there" {
  club = course()
  buoys =
    [meters(60, 80), meters(55, 80), meters(60, 14)].map(position => Buoy { position, side: :port })
  layout = Course(club.far_corner, club.start, buoys, club.finish)
  report = regatta.race(layout, Weather { seed: 167 }, fleet())

  arrivals = report.tracks[4..].map(track => {
    track.find_where(
      fix => (fix.position.x - 55_000).pow(2) + (fix.position.y - 80_000).pow(2) <= 4000 * 4000
    )
  })

  expect arrivals == [1119, 1130]
  fouls = report.penalties.filter(foul => foul.tick == 1171)
  expect fouls.map(foul => (foul.rule, Int(foul.offender), Int(foul.priority)))
    == [(:buoy_room, 5, 4)]
  expect report.penalties.size == 8
  expect report.order.map(standing => Int(standing.boat)) == [2, 4, 1, 5, 0, 3]
}

test "the first round of a series rotates the order of entry" {
  scores = regatta.series(course(), Weather {}, coots_then_grebes(), 6)
  expect scores.map(score => score.points) == [11, 22, 21, 26, 25, 21]
}

test "a series' seed wraps, so the race after the largest has the gusts of seed 0" {
  seed = u64.max_value()
  scores = regatta.series(course(), Weather { seed }, fleet(), 2)
  expect scores.map(score => score.points) == [7, 10, 3, 9, 7, 6]

  var points = List.filled(6, 0)
  for number, gusts in [seed, 0] {
    entries = regatta.lineup(seed, 6, number)
    report = regatta.race(course(), Weather { seed: gusts }, entries.map(entry => fleet()[entry]))
    for standing in report.order { points[entries[standing.boat]] += standing.place }
  }

  expect points == [7, 10, 3, 9, 7, 6]
}
