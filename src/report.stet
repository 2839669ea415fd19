// What a race returns, and the terms in which that's claimed to be right.

import ./course { Course }
import ./plain/umpire { Penalty }
import ./plain/voyage { tick_length }
import ./shortening { is_shortening_of, keeps_its_fouls }
import ./standings { Standing, is_ranked, lists_each_once }
import ./tracks { Fix, has_earned, is_whole }

// Boats are numbered by their places in the list of programs.
pub data Report {
  order: List<Standing>,
  penalties: List<Penalty>,
  tracks: List<List<Fix>>,  // With no tolerance, fix n is from tick n.
}

// Each boat is listed once and in its place, and only its own penalties are added to its time.
pub spec fn Report.is_scored_fairly(self, boats: Int, penalty: Duration) -> Bool {
  lists_each_once(@order, boats) and is_ranked(@order) and every standing in @order {
    if standing.outcome is :finished(time) {
      time.corrected
        == time.elapsed + penalty * @penalties.count(foul => foul.offender == standing.boat)
    }
  }
}

// Each boat's outcome is the one that its track in the report has earned.
pub spec fn Report.is_true_to_its_tracks(self, course: Course, time_limit: Duration) -> Bool {
  @tracks.size == @order.size and every standing in @order {
    standing.boat < @tracks.size
      and has_earned(course, @tracks[standing.boat], time_limit / tick_length, standing.outcome)
  }
}

pub spec fn Report.has_whole_tracks(self) -> Bool {
  every standing in @order {
    standing.boat < @tracks.size and is_whole(@tracks[standing.boat])
  }
}

// It differs from the whole report only in its tracks, and with no tolerance, not at all.
pub spec fn Report.is_shortened_from(self, whole: Report, tolerance: Int) -> Bool {
  @order == whole.order
    and @penalties == whole.penalties
    and if tolerance == 0 {
      @tracks == whole.tracks
    } else {
      @tracks.size == whole.tracks.size and every boat, track in @tracks {
        is_shortening_of(track, whole.tracks[boat], tolerance)
          and keeps_its_fouls(track, whole.tracks[boat], boat, @penalties)
      }
    }
}

pub spec fn are_within_fleet(penalties: [Penalty], boats: Int) -> Bool {
  every foul in penalties { foul.offender < boats }
}

// How many of a race's penalties each boat has.
pub fn penalty_counts(penalties: [Penalty], boats: Size) -> List<Int> {
  proved require are_within_fleet(penalties, boats)
  claim result.size == boats
  claim every boat, count in result { count == penalties.count(foul => foul.offender == boat) }
  claim never panics

  var counts = List.filled(boats, 0)
  for penalty in penalties { counts[penalty.offender] += 1 }

  counts
}
