// The stages of a contest, and who sails with whom in each of its races.

import ./course { Course }
import ./draw { has_each_entry_once, lineup }
import ./plain/wind { Weather }
import ./settings { Settings }
import ./start_line { is_crowded, room_on_line }

pub data Stage {
  course: Course,
  weather: Weather,
  settings: Settings = Settings {},
  races: Size,
  limit: Size? = none,  // the most boats that may start together
}

// The number is a position in the list of stages.
pub type BadContest = zero_limit(Size) | too_many_discards

BadContest is Shown {
  fn text(self) -> Text {
    match self {
      :zero_limit(stage) => "stage {stage} has a limit of 0 boats"
      :too_many_discards => "the discards would leave no race"
    }
  }
}

pub fn check_limits(stages: [Stage]) fails BadContest {
  claim fails == stages.any(stage => stage.limit == 0)
  claim if stages.find_where(stage => stage.limit == 0) is some(first) { fails :zero_limit(first) }

  if stages.find_where(stage => stage.limit == 0) is some(first) { fail :zero_limit(first) }
}

pub spec fn race_count(stages: [Stage]) -> Int { stages.sum(stage => stage.races) }

pub spec fn is_in_stage(stages: [Stage], at: Int, race: Int) -> Bool {
  0 <= at < stages.size and 0 <= race - race_count(stages[..at]) < stages[at].races
}

// The position of the stage that has a race. Races count from 0, straight through the stages.
pub fn stage_of(stages: [Stage], race: Size) -> Size? {
  claim (result is none) == (race >= race_count(stages))
  claim every at in 0..stages.size { (result == at) == is_in_stage(stages, at, race) }
  claim if result is some(at) { at < stages.size }
  claim never panics

  var left = race
  for at, stage in stages {
    if left < stage.races { return at }
    left -= stage.races
  }

  none
}

// The entries in each group of one race, in berth order.
pub fn groups(entries: Size, stages: [Stage], race: Size, seed: u64) -> List<List<Size>>
    fails BadContest {
  claim fails == stages.any(stage => stage.limit == 0)
  claim if succeeds and race >= race_count(stages) { result.is_empty() }
  claim if succeeds {
    every at, stage in stages {
      if is_in_stage(stages, at, race) { result == stage.groups(entries, race, seed) }
    }
  }

  claim never panics

  check_limits(stages)
  at = stage_of(stages, race) else return []
  stages[at].groups(entries, race, seed)
}

pub spec fn Stage.fits(self, boats: Int) -> Bool {
  not is_crowded(@course, boats) and if @limit is some(limit) { boats <= limit } else { true }
}

// Their sizes differ by one at most, with the larger first.
pub spec fn are_even(groups: [List<Size>]) -> Bool {
  every later, group in groups {
    every earlier in 0..later { group.size <= groups[earlier].size <= group.size + 1 }
  }
}

pub fn Stage.groups(self, entries: Size, race: Size, seed: u64) -> List<List<Size>> {
  require @limit != 0
  claim result.flat_map(group => group) == lineup(seed, entries, race)
  claim has_each_entry_once(result.flat_map(group => group), entries)
  claim every group in result { group.size > 0 and @fits(group.size) }
  claim are_even(result)

  // Fewer groups couldn't hold everyone.
  claim every size in 1..=entries {
    if @fits(size) { (result.size - 1) * size < entries }
  }

  claim never panics

  room = room_on_line(@course)
  cut(lineup(seed, entries, race), if @limit is some(limit) { min(limit, room) } else { room })
}

// Cuts a lineup into the fewest groups of up to `most`, as evenly as it can, with the larger first.
fn cut(order: [Size], most: Int) -> List<List<Size>> {
  require most > 0
  claim result.flat_map(group => group) == order
  claim every group in result { 0 < group.size <= most }
  claim are_even(result)
  claim (result.size - 1) * most < order.size
  claim never panics

  if order.is_empty() { return [] }

  count = order.size.ceil_div(most)
  var groups = List<List<Size>>(), done = 0
  for group in 0..count {
    invariant groups.size == group
      and done == group * (order.size / count) + min(group, order.size % count)
    invariant done <= order.size and groups.flat_map(one => one) == order[..done]
    invariant every at, one in groups {
      one.size == order.size / count + Int(at < order.size % count)
    }

    size = order.size / count + Int(group < order.size % count)
    groups.push(order[done..done + size])
    done += size
  }

  groups
}
