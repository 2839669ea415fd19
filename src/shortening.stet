// Leaves out the fixes that a replay doesn't need.
//
// A replay moves a boat in a straight line, at a steady speed, from each fix to the next.

import ./racer { Fix }
import ./umpire { Penalty }

// Millimeters that a replay may be from where its boat really was.
pub type Tolerance = Int where 0 <= it <= 10_000

// Each whole track has a fix for every tick from 0.
pub fn shorten_tracks(
  tracks: [List<Fix>],
  penalties: [Penalty],
  tolerance: Tolerance,
) -> List<List<Fix>> {
  var fouls = Set<(Size, Int)>()
  for foul in penalties {
    fouls.add((foul.offender, foul.tick))
    fouls.add((foul.priority, foul.tick))
  }

  List.filled_by(tracks.size, boat => shorten(tracks[boat], boat, fouls, tolerance))
}

// `fouls` has each boat that was in one, with its tick.
fn shorten(track: [Fix], boat: Size, fouls: Set<(Size, Int)>, tolerance: Tolerance) -> List<Fix> {
  var kept: List<Fix> = [track[0]], from = 0
  for stop in 1..track.size {
    if stop < track.size - 1 and not fouls.has((boat, stop)) { continue }

    while from < stop {
      from = end_of_run(track, from, stop, tolerance)
      kept.push(track[from])
    }
  }

  kept
}

// Finds a later tick, up to `stop`, that a replay can go straight to. It doubles the run until that
// fails, and then bisects, since trying each tick would take quadratic time on a long run.
fn end_of_run(track: [Fix], from: Size, stop: Size, tolerance: Tolerance) -> Size {
  var good = from + 1, bad = stop + 1
  while good + 1 < bad {
    to = min(from + 2 * (good - from), (good + bad) / 2)
    if can_skip(track, from, to, tolerance) { good = to } else { bad = to }
  }

  good
}

// Whether a replay can do without every fix between two ticks.
fn can_skip(track: [Fix], from: Size, to: Size, tolerance: Tolerance) -> Bool {
  // Distances are multiplied by the run's ticks, so that nothing is rounded.
  (start, ticks) = (track[from].position, i128(to - from))
  (run, limit) = (start.to(track[to].position), ticks * tolerance)
  for tick in from + 1..to {
    sailed = start.to(track[tick].position)
    x = ticks * sailed.x - i128(tick - from) * run.x
    y = ticks * sailed.y - i128(tick - from) * run.y

    // The first two tests keep the squares from overflowing.
    if x.abs() > limit or y.abs() > limit or x * x + y * y > limit * limit { return false }
  }

  true
}
