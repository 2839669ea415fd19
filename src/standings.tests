fn finished(elapsed: Duration, corrected: Duration) -> Outcome {
  :finished(Finish { elapsed, corrected })
}

fn stranded(buoys: Size, distance_left: Int) -> Outcome {
  :unfinished(Progress { buoys, distance_left })
}

fn boats_and_places(outcomes: [Outcome]) -> List<(Int, Int)> {
  finishing_order(outcomes).map(standing => (Int(standing.boat), standing.place))
}

test "finishers go by corrected time, and the rest by buoys and then distance" {
  outcomes = [
    stranded(1, 10),
    finished(90s, 110s),
    stranded(2, 900),
    finished(100s, 100s),
    stranded(2, 800),
  ]
  expect boats_and_places(outcomes) == [(3, 1), (1, 2), (4, 3), (2, 4), (0, 5)]
}

test "boats that tie share a place" {
  outcomes = [finished(99s, 99s), finished(80s, 90s), finished(90s, 90s)]
  expect boats_and_places(outcomes) == [(1, 1), (2, 1), (0, 3)]
}

test "every boat is listed once, with the places in order" (outcomes: List<Outcome>) {
  order = finishing_order(outcomes)
  expect order.map(standing => Int(standing.boat)).sorted()
    == List.filled_by(outcomes.size, boat => Int(boat))
  expect order.map(standing => standing.place).is_sorted()
}
