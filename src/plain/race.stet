// A race in its plainest form, one boat at a time. This folder says what a race is, and uses
// nothing from src/fast. The package sails all but the briefest races there, and the tests check
// that it gets exactly these results. Tracks are always whole, since a tolerance is applied
// afterward.

import ../course { Course }
import ../geometry { Point, Vector, unit }
import ../program { Program }
import ../report { Report, are_within_fleet }
import ../settings { SailingSettings }
import ../standings { Outcome, finishing_order }
import ../start_line { CrowdedStart, check_room, is_crowded }
import ../tracks { Fix, has_earned, is_whole }
import ./controller { Controller }
import ./racer { Racer }
import ./tack { lean_in }
import ./umpire { Umpire }
import ./voyage { a_move_extends_a_track, tick_length }
import ./wind { Weather, Wind, shadow_reach, shelter }

// Sails one race, until every boat has finished or time has run out.
pub fn race(
  course: Course,
  weather: Weather,
  programs: [Program],
  settings: SailingSettings,
) -> Report fails CrowdedStart {
  // Every controller is given the same cycles, whichever boat it's in and whatever has happened.
  claim before Controller.run(_, _, cycles) { cycles == settings.cycles_per_tick }

  claim never panics
  claim terminates
  claim fails == is_crowded(course, programs.size)
  claim if succeeds { result.is_scored_fairly(programs.size, settings.penalty) }
  claim if succeeds { result.is_true_to_its_tracks(course, settings.time_limit) }
  claim if succeeds { result.has_whole_tracks() }
  claim if succeeds { are_within_fleet(result.penalties, programs.size) }

  check_room(course, programs.size)
  var wind = Wind(weather, course.far_corner), sails = List<Sail>()
  var racers = course.berths(programs.size).map(berth => Racer(course, berth, wind.at(berth)))
  var umpire = Umpire(racers.map(racer => racer.sighting(course)))

  for edit racer in racers { racer.record_fix(0) }
  last_tick = settings.time_limit / tick_length
  for tick in 1..last_tick + 1 {
    invariant racers.size == programs.size
      and umpire.size() == programs.size
      and every racer in racers { racer.is_at(course, tick - 1) }
    invariant every racer in racers {
      racer.boat.is_seaworthy() and (racer.boat.is_ready_to_sail() or not racer.is_racing())
    }

    if not racers.any(racer => racer.is_racing()) { break }

    for boat, edit racer in racers {
      invariant every at, one in racers {
        one.is_at(course, if at < boat { tick } else { tick - 1 })
      }

      invariant every at, one in racers {
        one.boat.is_seaworthy()
          and (at < boat or one.boat.is_ready_to_sail() or not one.is_racing())
      }

      if not racer.is_racing() { continue }
      spec before = racer.voyage
      racer.sail(programs[boat], settings.cycles_per_tick, course, umpire.hail(boat), tick)
      proof a_move_extends_a_track(
        before,
        racer.voyage,
        course,
        racer.track,
        Fix.of(racer.boat, tick),
      )
      racer.record_fix(tick)
    }

    wind.advance()
    blow(wind, edit racers, edit sails)
    watch(edit umpire, racers, course, tick)
  }

  var outcomes = List<Outcome>(), tracks = List<List<Fix>>()
  for boat, edit racer in racers {
    invariant every later in boat..racers.size { racers[later].is_at(course, last_tick) }
    invariant outcomes.size == boat and tracks.size == boat and every at, outcome in outcomes {
      is_whole(tracks[at])
        and has_earned(course, tracks[at], last_tick, outcome)
        and if outcome is :finished(time) {
          time.corrected
            == time.elapsed + settings.penalty * umpire.penalties.count(foul => foul.offender == at)
        }
    }

    fouls = umpire.penalties.count(penalty => penalty.offender == boat)
    outcomes.push(racer.voyage.outcome(course, racer.boat.position, settings.penalty * fouls))
    tracks.push(replace(edit racer.track, []))
  }

  Report { order: finishing_order(outcomes), penalties: umpire.penalties, tracks }
}

data Sail { position: Point, downwind: Vector }
  where -unit <= downwind.x <= unit and -unit <= downwind.y <= unit

// Gives each boat its wind, less the deepest shadow that it's in, and its tack. `sails` is scratch
// space.
fn blow(wind: Wind, edit racers: List<Racer>, edit sails: List<Sail>) {
  proved require every racer in racers { racer.boat.is_seaworthy() }
  claim every racer in racers {
    racer.boat.is_seaworthy() and (racer.boat.is_ready_to_sail() or not racer.is_racing())
  }

  claim racers.size == old racers.size
  claim every at, racer in racers {
    before = (old racers)[at]
    racer.boat.position == before.boat.position
      and racer.track == before.track
      and racer.log == before.log
      and identical(racer.voyage, before.voyage)
  }

  // All the shadows are cast before any boat feels one, so that no boat goes first.
  sails.clear()
  for racer in racers {
    if racer.is_racing() {
      sails.push(Sail { position: racer.boat.position, downwind: racer.boat.downwind() })
    }
  }

  for edit racer in racers {
    if not racer.is_racing() { continue }
    position = racer.boat.position
    var taken = 0
    for sail in sails {
      if position.is_within(shadow_reach, sail.position) {
        taken = max(taken, shelter(sail.position.to(position), sail.downwind))
      }
    }

    open_wind = wind.at(position)
    racer.boat.feel(open_wind.scaled(unit - taken))
    racer.tack = racer.tack.after(lean_in(open_wind, racer.boat.heading), racer.boat.vane)
  }
}

fn watch(edit umpire: Umpire, racers: [Racer], course: Course, tick: Int) {
  proved require umpire.size() == racers.size
  claim umpire.size() == racers.size
  claim never panics

  for boat, racer in racers {
    if racer.is_racing() {
      umpire.sight(boat, racer.sighting(course), tick)
    } else {
      umpire.dismiss(boat)
    }
  }

  umpire.judge(tick)
}
