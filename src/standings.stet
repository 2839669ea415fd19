// The finishing order.

// The corrected time includes the boat's penalties.
pub data Finish { elapsed: Duration, corrected: Duration }

// How far a boat had got when time ran out. The distance is in millimeters, to its next buoy, or if
// it has them all, to the nearest point of the finish line.
pub data Progress { buoys: Size, distance_left: Int }

pub type Outcome = finished(Finish) | unfinished(Progress)

// Places start at 1. Boats that tie share a place, and the next one is skipped.
pub data Standing { boat: Size, place: Int, outcome: Outcome }

fn beats(a: Outcome, b: Outcome) -> Bool {
  claim result == did_better(a, b)

  match (a, b) {
    (:finished(ours), :finished(theirs)) => ours.corrected < theirs.corrected
    (:finished(_), :unfinished(_)) => true
    (:unfinished(_), :finished(_)) => false
    (:unfinished(ours), :unfinished(theirs)) => {
      ours.buoys > theirs.buoys
        or (ours.buoys == theirs.buoys and ours.distance_left < theirs.distance_left)
    }
  }
}

fn place_of(outcome: Outcome, fleet: [Outcome]) -> Int {
  1 + fleet.count(other => beats(other, outcome))
}

pub spec fn lists_each_once(order: [Standing], boats: Int) -> Bool {
  order.size == boats
    and order.all_distinct(standing => standing.boat)
    and every standing in order { standing.boat < boats }
}

// Whether one outcome is better than another. It's the club's rule, written apart from `beats`.
pub spec fn did_better(a: Outcome, b: Outcome) -> Bool {
  match a {
    :finished(ours) => if b is :finished(theirs) { ours.corrected < theirs.corrected } else { true }
    :unfinished(ours) => b is :unfinished(theirs)
      and if ours.buoys == theirs.buoys {
        ours.distance_left < theirs.distance_left
      } else {
        ours.buoys > theirs.buoys
      }
  }
}

// Nobody is listed ahead of a boat that did better, and a place counts just the boats that did.
pub spec fn is_ranked(order: [Standing]) -> Bool {
  every at, standing in order {
    standing.place == 1 + order.count(other => did_better(other.outcome, standing.outcome))
      and every earlier in 0..at { not did_better(standing.outcome, order[earlier].outcome) }
  }
}

// Takes each boat's outcome, and returns the boats from first to last.
pub fn finishing_order(outcomes: [Outcome]) -> List<Standing> {
  claim lists_each_once(result, outcomes.size)
  claim is_ranked(result)
  claim every standing in result {
    standing.boat < outcomes.size
      and standing.outcome == outcomes[standing.boat]
      and standing.place == 1 + outcomes.count(other => beats(other, standing.outcome))
  }

  var order = List.filled_by(outcomes.size, boat => {
    Standing { boat, place: place_of(outcomes[boat], outcomes), outcome: outcomes[boat] }
  })

  order.sort_with((a, b) => beats(a.outcome, b.outcome))
  order
}
