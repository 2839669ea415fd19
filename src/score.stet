// What an entry has scored in some races of a series.

import ./standings { Standing }

// The points are the sum of a boat's places, so fewer is better.
pub data Score { points: Int = 0, wins: Int = 0, finishes: Int = 0, penalties: Int = 0 }

internal fn Score.of(standing: Standing, penalties: Int) -> Score {
  has_finished = standing.outcome is :finished(_)
  Score {
    points: standing.place,
    wins: Int(has_finished and standing.place == 1),
    finishes: Int(has_finished),
    penalties,
  }
}

internal fn Score.add(edit self, more: Score) {
  add_to_count(edit @points, more.points)
  add_to_count(edit @wins, more.wins)
  add_to_count(edit @finishes, more.finishes)
  add_to_count(edit @penalties, more.penalties)
}

// A count of fouls or points. Only a series that ran for centuries could make one overflow.
pub fn add_to_count(edit count: Int, more: Int) { count += more }
