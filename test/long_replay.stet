// Shortens the longest and the most crowded races, and replays them. A panic fails the script.

import regatta { Course, Program, Settings, Weather }
import ../demo/club
import ./support/fixtures { crowded_run }
import ./support/replaying { judged, strays }

fn check(name: Str, course: Course, weather: Weather, fleet: [Program], time_limit: Duration) {
  whole = regatta.race(course, weather, fleet, Settings { time_limit })
  for tolerance in [1, 10_000] {
    start = Clock.monotonic()
    report = regatta.race(course, weather, fleet, Settings { time_limit, tolerance })
    fixes = report.tracks.sum(track => track.size)
    Console.print("{name}, within {tolerance} mm: {fixes} fixes in {Clock.monotonic() - start}")

    if report.order != whole.order or report.penalties != whole.penalties {
      panic("{name}: the tolerance changed the result")
    }

    for boat, track in report.tracks {
      if track.last() != whole.tracks[boat].last() { panic("{name}: a track is cut short") }
      if strays(track, whole.tracks[boat], tolerance) { panic("{name}: a replay strays") }
    }

    for standing in report.order {
      earned = match standing.outcome {
        :finished(_) => (course.buoys.size, true)
        :unfinished(progress) => (progress.buoys, false)
      }

      if judged(course, report.tracks[standing.boat]) != earned {
        panic("{name}: a track hasn't earned its outcome")
      }
    }
  }
}

fn main() {
  // These would take hours if shortening took quadratic time.
  circler = Program(regatta.assemble("load 40\nstore rudder\nload 120\nstore winch\nwait"))
  check("two days becalmed", club.course(), Weather { speed: 0 }, [circler], 48h)
  check("two days of circles", club.course(), Weather { speed: 10_000 }, [circler], 48h)

  skippers = club.fleet()
  crowd = List.filled_by(5000, boat => skippers[boat % skippers.size])
  check("a full start line", crowded_run(5000), Weather { speed: 10_000 }, crowd, 500ms)
  check("a crowd that fouls", crowded_run(300), Weather { speed: 10_000 }, crowd[..300], 1m)
}
