// What holds of a heat from tick to tick.

part of heat

pub spec fn Heat.is_ready(self, course: Course, chart: Chart, entries: Int) -> Bool {
  @rows.size == entries and have_felt_the_wind<heat_size>(@rows) and every boats in @rows {
    boats.is_ready(course, chart) and boats.marks.voyages.size == @races
  }
}

// Each of its boats that's still racing has a controller that has had this many runs.
pub spec fn Heat.has_had_runs(self, squads: [Squad], half: Int, runs: Int) -> Bool {
  @rows.size == squads.size and every entry, boats in @rows {
    every lane: Lane {
      if is_among(lane, boats.marks.racing) { squads[entry].runs(half * heat_size + lane) == runs }
    }
  }
}

// Its voyages have had the moves that its hulls made.
spec fn has_moved(
  boats: Boats<heat_size>,
  before: Boats<heat_size>,
  course: Course,
  tick: Int,
) -> Bool {
  boats.marks.racing & ~before.marks.racing == 0
    and boats.marks.has_told(before.marks, before.marks.racing, course, boats.hulls, tick)
}

spec fn is_offender(entry: Int, first: Int, second: Int, encounter: i32) -> Bool {
  ruling_in(encounter) is some(ruling) and match ruling.priority {
    :first => entry == second
    :second => entry == first
  }
}
