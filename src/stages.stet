// The stages of a contest, and who sails with whom in each of its races.

import ./course { Course }
import ./draw { lineup }
import ./race { Settings, room_on_line }
import ./wind { Weather }

pub data Stage {
  course: Course,
  weather: Weather,
  settings: Settings = Settings {},
  races: Size,
  limit: Size? = none,  // the most boats that may start together
}

// The number is a position in the list of stages.
pub type BadContest = zero_limit(Size) | too_many_discards

BadContest is Shown {
  fn text(self) -> Text {
    match self {
      :zero_limit(stage) => "stage {stage} has a limit of 0 boats"
      :too_many_discards => "the discards would leave no race"
    }
  }
}

pub fn check_limits(stages: [Stage]) fails BadContest {
  if stages.find_where(stage => stage.limit == 0) is some(first) { fail :zero_limit(first) }
}

// The position of the stage that has a race. Races count from 0, straight through the stages.
pub fn stage_of(stages: [Stage], race: Size) -> Size? {
  var left = race
  for at, stage in stages {
    if left < stage.races { return at }
    left -= stage.races
  }

  none
}

// The entries in each group of one race, in berth order.
pub fn groups(entries: Size, stages: [Stage], race: Size, seed: u64) -> List<List<Size>>
    fails BadContest {
  check_limits(stages)
  at = stage_of(stages, race) else return []
  stages[at].groups(entries, race, seed)
}

pub fn Stage.groups(self, entries: Size, race: Size, seed: u64) -> List<List<Size>> {
  require @limit != 0

  room = room_on_line(@course)
  cut(lineup(seed, entries, race), if @limit is some(limit) { min(limit, room) } else { room })
}

// Cuts a lineup into the fewest groups of up to `most`, as evenly as it can, with the larger first.
fn cut(order: [Size], most: Int) -> List<List<Size>> {
  require most > 0

  count = order.size.ceil_div(most)
  var groups = List<List<Size>>(), done = 0
  for group in 0..count {
    size = (order.size - done).ceil_div(count - group)
    groups.push(order[done..done + size])
    done += size
  }

  groups
}
