// What the tests expect of a shortened track or report, beside the whole one.

import ../test/support/replaying { judged, strays }
import ./course { Course }
import ./report { Report }
import ./tracks { Fix }

pub fn expect_shorter_track(course: Course, track: [Fix], whole: [Fix], tolerance: Int) {
  expect track.first() == whole.first() and track.last() == whole.last()
  expect track.all(fix => fix == whole[fix.tick])
  for at in 1..track.size { expect track[at - 1].tick < track[at].tick }
  expect not strays(track, whole, tolerance)
  expect judged(course, track) == judged(course, whole)
}

pub fn expect_shorter_report(course: Course, report: Report, whole: Report, tolerance: Int) {
  expect report.order == whole.order and report.penalties == whole.penalties
  expect report.tracks.size == whole.tracks.size
  for boat, track in report.tracks {
    expect_shorter_track(course, track, whole.tracks[boat], tolerance)
  }

  for foul in report.penalties {
    for boat in [foul.offender, foul.priority] {
      expect report.tracks[boat].any(fix => fix.tick == foul.tick)
      expect whole.tracks[boat][foul.tick..].first_items(2).all(fix => report.tracks[boat].has(fix))
    }
  }
}
