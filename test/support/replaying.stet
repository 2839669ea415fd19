// Replays a shortened track, for the tests and the scripts. It shares no code with what shortens
// one.

import regatta { Course, Fix }
import ../../src/plain/voyage { Voyage }

// Whether a replay of a track is ever farther than the tolerance from the whole one.
pub fn strays(track: [Fix], whole: [Fix], tolerance: Int) -> Bool {
  for at in 1..track.size {
    (from, to) = (track[at - 1], track[at])
    for real in whole[from.tick..=to.tick] {
      (done, left) = (i128(real.tick - from.tick), i128(to.tick - real.tick))
      x = left * (from.position.x - real.position.x) + done * (to.position.x - real.position.x)
      y = left * (from.position.y - real.position.y) + done * (to.position.y - real.position.y)
      limit = (done + left) * tolerance
      if x * x + y * y > limit * limit { return true }
    }
  }

  false
}

// Judges a track as straight moves between its fixes, and returns its buoys and whether it
// finishes. It panics if the track has a move after it has finished.
pub fn judged(course: Course, track: [Fix]) -> (Int, Bool) {
  var voyage = Voyage(course)
  for at in 1..track.size {
    if not voyage.is_racing() { panic("a track goes on after it has finished") }
    voyage.follow(course, track[at - 1].position, track[at].position, track[at].tick)
  }

  (voyage.buoys(), not voyage.is_racing())
}
