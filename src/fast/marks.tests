import random
import ../samples { at, triangle, two_laps }
import ./rows { first_lanes, is_among, lanes }

// On this grid, boats often land exactly on a gate or on the finish line.
test "watching the lines misses nothing that following every move would find" (seed: u32) {
  var rng = random.new(seed), hulls = Hulls<lanes> {}
  course = if rng.chance(0.5) { triangle() } else { two_laps() }
  chart = Chart(course)
  for lane in 0..lanes { hulls.launch(lane, at(60, 30), 0) }

  var marks = Marks<lanes>(course, chart, hulls, first_lanes(lanes))
  var plain = List.filled(lanes, Voyage(course))
  for tick in 1..=100 {
    for lane, edit one in plain {
      (from, to) = (hulls.position(lane), at(5 * rng.below(21), 5 * rng.below(21)))
      hulls.launch(lane, to, 0)
      if one.is_racing() { one.follow(course, from, to, tick) }
    }

    marks.follow(course, chart, hulls, tick)
    for lane, one in plain {
      expect marks.voyages[lane].outcome(course, at(0, 0), 0s) == one.outcome(course, at(0, 0), 0s)
      expect is_among(lane, marks.racing) == one.is_racing()
      expect Point { x: marks.targets.x[lane], y: marks.targets.y[lane] }
        == one.target(course).position
    }
  }
}

test "a buoy has the same zone on each lap" { expect Chart(two_laps()).zones == [1, 2, 1, 2] }
