import math { tau }
import random
import ../geometry { Angle, degrees }
import ../samples { RaceInputs, any_straight_start, helmsman, straight_course }
import ./boat { Side }

data Glimpse { heading: Angle, tack: Side }

// Sails a fleet with no hails, and returns what the umpire is shown of each boat in each tick.
fn glimpses(
  course: Course,
  weather: Weather,
  programs: [Program],
  ticks: Int,
) -> List<List<Glimpse>> {
  var wind = Wind(weather, course.far_corner), sails = List<Sail>()
  var racers = course.berths(programs.size).map(berth => Racer(course, berth, wind.at(berth)))
  var seen = List.filled(programs.size, List<Glimpse>())
  for tick in 0..=ticks {
    if tick > 0 {
      for boat, edit racer in racers { racer.sail(programs[boat], 64, course, none, tick) }
      wind.advance()
      blow(wind, edit racers, edit sails)
    }

    for boat, racer in racers {
      sighting = racer.sighting(course)
      seen[boat].push(Glimpse { heading: sighting.heading, tack: sighting.tack })
    }
  }

  seen
}

test "a boat that runs straight down a steady wind for two minutes never changes tack" {
  (speed, drifter) = (each(100, 500, 3000, 10_000), helmsman(0))
  changeable = List.filled_by(360, from => Int(from)).filter(from => {
    course = straight_course(F64(from + 180), F64(from + 90), 1)
    seen = glimpses(course, Weather { from: degrees(from), speed, gusts: 0 }, [drifter], 1200)[0]
    seen.any(glimpse => glimpse.tack != seen[0].tack)
  })

  expect changeable == []
}

// The sine of the angle by which a wind is on a heading's starboard side.
fn to_starboard(wind: Vector, heading: Angle) -> F64 {
  (F64(-wind.x).atan2(F64(-wind.y)) - F64(heading) * tau / 65_536.0).sin()
}

test "in a steady wind, a boat changes tack just when it steers across the wind" (seed: u32) {
  var rng = random.new(seed)
  RaceInputs { course, weather, programs, .. } = any_straight_start(edit rng, 8, 0)
  (breeze, half_a_degree) = (Wind(weather, course.far_corner).breeze, (0.5).to_radians().sin())
  for seen in glimpses(course, weather, programs, 600) {
    for tick in 1..seen.size {
      (before, now) = (seen[tick - 1], seen[tick])
      (was, lean) = (to_starboard(breeze, before.heading), to_starboard(breeze, now.heading))
      if lean.abs() > half_a_degree { expect (now.tack is :starboard) == (lean > 0.0) }
      if now.tack != before.tack {
        expect if now.tack is :starboard { lean > was } else { lean < was }
      }
    }
  }
}
