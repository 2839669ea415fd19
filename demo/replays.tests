// The demo's race with shorter tracks, as the club worked it out.

import regatta { Fix, Point, Report, Settings, Weather }
import ../src/replay { expect_shorter_report }
import ../test/support/replaying { judged }
import ./club

fn demo_race(settings: Settings) -> Report {
  regatta.race(club.course(), Weather { seed: 1 }, club.fleet(), settings)
}

fn ticks(track: [Fix]) -> List<Int> { track.map(fix => fix.tick) }

test "with 250 mm or 5 m, it's the same race in at most 500 fixes" {
  tolerance = each(250, 5000)
  report = demo_race(Settings { tolerance })
  expect_shorter_report(club.course(), report, demo_race(Settings { tolerance: 0 }), tolerance)
  expect report.order.map(standing => Int(standing.boat)) == [0, 4, 2, 1, 5, 3]
  expect report.penalties.map(foul => foul.tick) == [510, 528, 532, 572, 579, 607, 811]
  expect report.tracks.sum(track => track.size) <= 500
}

test "each finisher's track rounds all three buoys, and finishes on its last move alone" {
  weather = Weather { seed: each(1, 4, 146, 457) }
  settings = Settings { tolerance: each(100, 250, 500, 5000, 10_000) }
  report = regatta.race(club.course(), weather, club.fleet(), settings)
  expect report.order.all(standing => standing.outcome is :finished(_))
  for track in report.tracks { expect judged(club.course(), track) == (3, true) }
}

test "when time runs out, each track rounds just the buoys that its boat was given" {
  report = demo_race(Settings { tolerance: 5000, time_limit: 150s })
  for standing in report.order {
    :unfinished(progress) = standing.outcome else panic("boat {standing.boat} finished")
    expect judged(club.course(), report.tracks[standing.boat]) == (progress.buoys, false)
  }
}

test "both boats in a foul have fixes at its tick and the next" {
  tracks = demo_race(Settings { tolerance: 250 }).tracks
  expect Set.of(ticks(tracks[2])).has_all(Set.of([510, 511, 532, 533, 572, 573]))
  expect Set.of(ticks(tracks[4])).has_all(Set.of([528, 529, 532, 533, 607, 608, 811, 812]))
  expect tracks[2].first_where(fix => fix.tick == 532)?.position == Point { x: 38_844, y: 60_062 }
  expect tracks[4].first_where(fix => fix.tick == 532)?.position == Point { x: 39_141, y: 60_692 }
}

test "a protest can see the tack that the umpire judged by" {
  settings = Settings { tolerance: 100 }
  report = regatta.race(club.course(), Weather { seed: 2 }, club.fleet(), settings)
  fouls = report.penalties.filter(foul => foul.tick == 386)
  expect fouls.map(foul => (foul.rule, Int(foul.offender))) == [(:tacking, 1)]

  fixes = report.tracks[1].filter(fix => fix.tick is 386 | 387)
  expect ticks(fixes) == [386, 387] and (fixes[0].vane < 0) != (fixes[1].vane < 0)
}

test "the briefest races keep their first fix and their last" {
  for track in demo_race(Settings { tolerance: 100, time_limit: 0s }).tracks {
    expect ticks(track) == [0]
  }

  for track in demo_race(Settings { tolerance: 100, time_limit: 100ms }).tracks {
    expect ticks(track) == [0, 1]
  }

  for track in demo_race(Settings { tolerance: 100, time_limit: 3s }).tracks {
    expect track.size <= 5 and track.first()?.tick == 0 and track.last()?.tick == 30
  }
}

test "a becalmed boat needs only a few fixes" {
  settings = Settings { tolerance: 1, time_limit: 60s }
  track = regatta.race(club.course(), Weather { speed: 0 }, club.fleet()[..1], settings).tracks[0]
  expect track.size <= 10 and track.first()?.tick == 0 and track.last()?.tick == 600
  expect track.all(fix => fix.position == Point { x: 60_000, y: 30_000 })
}

test "a series has the same scores with a tolerance" {
  settings = Settings { tolerance: each(0, 250) }
  scores = regatta.series(club.course(), Weather { seed: 1 }, club.fleet(), 36, settings)
  expect scores.map(score => score.points) == [90, 146, 107, 153, 110, 150]
}
