// Checks shortened tracks by replaying them. It shares no code with what shortens them.

import ./course { Course }
import ./plain/voyage { Voyage }
import ./report { Report }
import ./tracks { Fix }

// The farthest that a replay of a track ever is from the whole one, in millimeters.
pub fn worst_miss(track: [Fix], whole: [Fix]) -> F64 {
  var worst = 0.0
  for at in 1..track.size {
    (from, to) = (track[at - 1], track[at])
    for real in whole[from.tick..to.tick] {
      (done, ticks) = (real.tick - from.tick, to.tick - from.tick)
      x = from.position.x * (ticks - done) + to.position.x * done - real.position.x * ticks
      y = from.position.y * (ticks - done) + to.position.y * done - real.position.y * ticks
      worst = max(worst, (F64(x) * F64(x) + F64(y) * F64(y)).sqrt() / F64(ticks))
    }
  }

  worst
}

// Judges a track as straight moves between its fixes, and expects no move after it has finished.
// Returns its buoys, and whether it finishes.
pub fn judged(course: Course, track: [Fix]) -> (Int, Bool) {
  var voyage = Voyage(course)
  for at in 1..track.size {
    expect voyage.is_racing()
    voyage.follow(course, track[at - 1].position, track[at].position, track[at].tick)
  }

  (voyage.buoys(), not voyage.is_racing())
}

pub fn expect_shorter_track(course: Course, track: [Fix], whole: [Fix], tolerance: Int) {
  expect track.first() == whole.first() and track.last() == whole.last()
  expect track.all(fix => fix == whole[fix.tick])
  for at in 1..track.size { expect track[at - 1].tick < track[at].tick }
  expect worst_miss(track, whole) <= F64(tolerance)
  expect judged(course, track) == judged(course, whole)
}

pub fn expect_shorter_report(course: Course, report: Report, whole: Report, tolerance: Int) {
  expect report.order == whole.order and report.penalties == whole.penalties
  expect report.tracks.size == whole.tracks.size
  for boat, track in report.tracks {
    expect_shorter_track(course, track, whole.tracks[boat], tolerance)
  }

  for foul in report.penalties {
    for boat in [foul.offender, foul.priority] {
      expect report.tracks[boat].any(fix => fix.tick == foul.tick)
      expect whole.tracks[boat][foul.tick..].first_items(2).all(fix => report.tracks[boat].has(fix))
    }
  }
}
