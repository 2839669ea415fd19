// Leaves out the fixes that a replay doesn't need.
//
// A replay moves a boat in a straight line, at a steady speed, from each fix to the next. So
// that it earns what its boat did, it makes each move that went through a gate or crossed the
// finish, and none of its shortcuts does either.

part proofs/shortening

import ./course { Course }
import ./geometry { Point }
import ./plain/rounding { crossings, gates_met }
import ./plain/umpire { Penalty }
import ./tracks { Fix, crossings_along, finish_of, goes_on_after_finishing, is_whole }

// Millimeters that a replay may be from where its boat really was.
pub type Tolerance = Int where 0 <= it <= 10_000

// It has the whole track's first and last fixes, and only its fixes, and a replay stays close to
// it.
pub spec fn is_shortening_of(track: [Fix], whole: [Fix], tolerance: Int) -> Bool {
  track.last() == whole.last() and follows(track, whole, tolerance)
}

// The same, of a track that may not have reached the end yet.
spec fn follows(track: [Fix], whole: [Fix], tolerance: Int) -> Bool {
  track.first() == whole.first()
    and (every fix in track { whole.get(fix.tick) == fix })
    and every at in 1..track.size { is_run(track[at - 1], track[at], whole, tolerance) }
}

// The two fixes are in order, and at each tick from one to the other, the replay is close enough.
spec fn is_run(from: Fix, to: Fix, whole: [Fix], tolerance: Int) -> Bool {
  0 <= from.tick < to.tick < whole.size and every tick in from.tick..=to.tick {
    is_close(
      from.position,
      to.position,
      tick - from.tick,
      to.tick - tick,
      whole[tick].position,
      tolerance,
    )
  }
}

// A replay with `done` ticks behind it and `left` to go is at the mean of its ends, weighted by
// those.
spec fn is_close(
  from: Point,
  to: Point,
  done: Int,
  left: Int,
  real: Point,
  tolerance: Int,
) -> Bool {
  ticks = done + left
  x = real.x * ticks - (from.x * left + to.x * done)
  y = real.y * ticks - (from.y * left + to.y * done)
  x * x + y * y <= (tolerance * ticks) * (tolerance * ticks)
}

// For each penalty that its boat was a party to, it keeps all that the umpire judged by. The
// position is in that tick's fix, and the wind is in the next one.
pub spec fn keeps_its_fouls(track: [Fix], whole: [Fix], boat: Int, penalties: [Penalty]) -> Bool {
  every foul in penalties {
    every tick, fix in whole {
      if (foul.offender == boat or foul.priority == boat) and foul.tick <= tick <= foul.tick + 1 {
        track.has(fix)
      }
    }
  }
}

pub fn shorten_tracks(
  course: Course,
  tracks: [List<Fix>],
  penalties: [Penalty],
  tolerance: Tolerance,
) -> List<List<Fix>> {
  proved require every whole in tracks { is_whole(whole) }
  claim result.size == tracks.size
  claim every boat, track in result {
    is_shortening_of(track, tracks[boat], tolerance)
      and keeps_its_fouls(track, tracks[boat], boat, penalties)
      and earns_the_same(course, track, tracks[boat])
  }

  claim never panics
  claim terminates

  var fouls = Set<(Size, Int)>()
  for foul in penalties {
    fouls.add((foul.offender, foul.tick))
    fouls.add((foul.priority, foul.tick))
  }

  List.filled_by(tracks.size, boat => shorten(course, tracks[boat], boat, fouls, tolerance))
}

// `fouls` has each boat that was in one, with its tick.
fn shorten(
  course: Course,
  track: [Fix],
  boat: Size,
  fouls: Set<(Size, Int)>,
  tolerance: Tolerance,
) -> List<Fix> {
  proved require is_whole(track)
  claim is_shortening_of(result, track, tolerance) and earns_the_same(course, result, track)
  claim every tick, fix in track {
    if fouls.has((boat, tick)) or fouls.has((boat, tick - 1)) { result.has(fix) }
  }

  claim never panics
  claim terminates

  // Whether the move that starts at each tick is a quiet one.
  quiet = List.filled_by(track.size - 1, tick => is_quiet(course, track[tick], track[tick + 1]))

  var kept: List<Fix> = [track[0]], from = 0
  for stop in 1..track.size {
    invariant 0 <= from < stop
      and kept.size <= from + 1
      and kept.last() == track[from]
      and follows(kept, track, tolerance)
    invariant earns_the_same(course, kept, track[..from + 1])
    invariant from + 1 == stop or every tick in from..stop { tick < quiet.size and quiet[tick] }

    shows_a_foul = fouls.has((boat, stop)) or fouls.has((boat, stop - 1))
    if stop < quiet.size and quiet[stop - 1] and quiet[stop] and not shows_a_foul { continue }

    while from < stop {
      invariant earns_the_same(course, kept, track[..from + 1])
      decreases stop - from

      to = end_of_run(course, track, from, stop, tolerance)
      proof a_run_earns_the_same(course, kept, track, from, to)
      kept.push(track[to])
      from = to
    }
  }

  kept
}

// Whether a straight move goes through no gate, and doesn't cross the finish.
fn is_quiet(course: Course, from: Fix, to: Fix) -> Bool {
  claim result == changes_nothing(course, from, to)
  claim never panics

  gates_met(course, from.position, to.position).is_empty()
    and course.finish_crossing(from.position, to.position) is none
}

// Finds a later tick, up to `stop`, that a replay can go straight to. It doubles the run until that
// fails, and then bisects, since trying each tick would take quadratic time on a long run.
fn end_of_run(course: Course, track: [Fix], from: Size, stop: Size, tolerance: Tolerance) -> Size {
  proved require is_whole(track) and from < stop < track.size
  claim from < result <= stop and is_run(track[from], track[result], track, tolerance)
  claim result == from + 1 or changes_nothing(course, track[from], track[result])
  claim never panics
  claim terminates

  var good = from + 1, bad = stop + 1
  while good + 1 < bad {
    invariant from < good < bad <= stop + 1 and is_run(track[from], track[good], track, tolerance)

    // The next tick will always do, since that's the move that the boat made.
    invariant good == from + 1 or changes_nothing(course, track[from], track[good])
    decreases bad - good

    to = min(from + 2 * (good - from), (good + bad) / 2)
    if can_skip(track, from, to, tolerance) and is_quiet(course, track[from], track[to]) {
      good = to
    } else {
      bad = to
    }
  }

  good
}

// Whether a replay stays close enough without any of the fixes between two ticks.
fn can_skip(track: [Fix], from: Size, to: Size, tolerance: Tolerance) -> Bool {
  proved require is_whole(track) and from < to < track.size
  claim result == is_run(track[from], track[to], track, tolerance)
  claim never panics

  (start, end) = (track[from].position, track[to].position)
  for tick in from + 1..to {
    invariant every earlier in from..tick {
      is_close(start, end, earlier - from, to - earlier, track[earlier].position, tolerance)
    }

    if not passes_near(start, end, tick - from, to - from, track[tick].position, tolerance) {
      return false
    }
  }

  true
}

// Whether a replay is near enough to the real position, after `done` of a run's ticks.
fn passes_near(
  start: Point,
  end: Point,
  done: Size,
  ticks: Size,
  real: Point,
  tolerance: Tolerance,
) -> Bool {
  proved require done <= ticks <= 1 << 48
  claim result == is_close(start, end, done, ticks - done, real, tolerance)
  claim never panics

  // Distances are multiplied by the run's ticks, so that nothing is rounded.
  (run, sailed) = (start.to(end), start.to(real))
  x = i128(ticks) * sailed.x - i128(done) * run.x
  y = i128(ticks) * sailed.y - i128(done) * run.y
  is_within(x, y, i128(ticks) * tolerance)
}

fn is_within(x: i128, y: i128, limit: i128) -> Bool {
  proved require 0 <= limit < 1 << 62
  claim result == (x * x + y * y <= limit * limit)
  claim never panics

  // The first two tests keep the squares from overflowing.
  -limit <= x <= limit and -limit <= y <= limit and x * x + y * y <= limit * limit
}
