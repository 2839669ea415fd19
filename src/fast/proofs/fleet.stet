// What ties a fleet's voyages and controllers to its tracks.

part of fleet

// Each boat has a lane, a voyage, a controller and a track.
spec fn Fleet.has_every_boat(self) -> Bool {
  @rows.size == (@tracks.size + lanes - 1) / lanes
    and @crews.size == @rows.size
    and @encounters.size == @rows.size
    and (every pairs in @encounters { pairs.size == @tracks.size })
    and every row, boats in @rows {
      boats.marks.voyages.size == min(@tracks.size - row * lanes, lanes)
        and @crews[row].size() == boats.marks.voyages.size
    }
}

// A boat has made one move in each tick until it finished. Its voyage has followed them all, and
// its controller has had one run for each.
spec fn Fleet.boat_is_at(self, course: Course, row: Int, lane: Int, tick: Int) -> Bool {
  require @has_every_boat(), 0 <= row < @rows.size, 0 <= lane < @crews[row].size()

  (voyage, track) = (@rows[row].marks.voyages[lane], @tracks[row * lanes + lane])
  voyage.has_followed(course, track)
    and @crews[row].account(lane).log.runs == track.size - 1
    and if voyage.is_racing() { track.size == tick + 1 } else { 1 <= track.size <= tick + 1 }
}

spec fn Fleet.row_is_at(self, course: Course, row: Int, tick: Int) -> Bool {
  require @has_every_boat(), 0 <= row < @rows.size

  @rows[row].is_ready(course, @chart) and every lane, voyage in @rows[row].marks.voyages {
    @boat_is_at(course, row, lane, tick)
      and if voyage.is_racing() {
        @tracks[row * lanes + lane][tick].position == @rows[row].marks.position(lane)
      }
  }
}

// The first rows have moved in this tick, and the rest have yet to.
spec fn Fleet.is_moving(self, course: Course, moved: Int, tick: Int) -> Bool {
  @chart.is_of(course) and @has_every_boat() and every row in 0..@rows.size {
    @row_is_at(course, row, if row < moved { tick } else { tick - 1 })
  }
}

pub spec fn Fleet.is_at(self, course: Course, tick: Int) -> Bool {
  @is_moving(course, @rows.size, tick)
}

pub spec fn Fleet.has_felt_the_wind(self, first_row: Int) -> Bool {
  every row, boats in @rows {
    row < first_row or boats.marks.racing == 0 or boats.hulls.is_ready_to_sail()
  }
}

pub spec fn Fleet.names_its_own_boats(self) -> Bool {
  every foul in @penalties { second_of(foul) < @tracks.size }
}

pub spec fn Fleet.has_sailed(self, course: Course, last_tick: Int) -> Bool {
  @has_every_boat() and every row, boats in @rows {
    every lane in 0..boats.marks.voyages.size { @boat_is_at(course, row, lane, last_tick) }
  }
}

// Only one boat is racing, and it's in this row.
spec fn is_alone(rows: [Boats<lanes>], row: Int) -> Bool {
  0 <= row < rows.size and rows[row].marks.racing != 0 and every other, boats in rows {
    every lane: Lane {
      is_among(lane, boats.marks.racing)
        == (other == row and lane == boats.marks.racing.trailing_zeros())
    }
  }
}

proof fn only_one_is_racing(rows: [Boats<lanes>], row: Int) {
  require rows.sum(boats => boats.marks.racing.count_ones()) <= 1
  require 0 <= row < rows.size, rows[row].marks.racing != 0
  claim is_alone(rows, row)

  prove rows[row].marks.racing.count_ones() == 1
  prove every other, boats in rows { other == row or boats.marks.racing.count_ones() == 0 }
}

// One controller has now had this many runs, and the others have had no more.
spec fn has_only_run(crew: Crew, before: Crew, lane: Int, runs: Int) -> Bool {
  crew.size() == before.size() and every k in 0..crew.size() {
    crew.account(k).log.runs == if k == lane { runs } else { before.account(k).log.runs }
  }
}

// The lower and the higher of a penalty's two boats.
spec fn first_of(foul: Penalty) -> Int { min(foul.offender, foul.priority) }
spec fn second_of(foul: Penalty) -> Int { max(foul.offender, foul.priority) }

spec fn is_upheld(
  foul: Penalty,
  rows: [Boats<lanes>],
  encounters: [List<Encounters<lanes>>],
  tick: Int,
) -> Bool {
  encounters.get(first_of(foul) / lanes) is some(pairs) and is_upheld_by(foul, rows, pairs, tick)
}

// Both boats are racing and within 70 cm, and the pair's ruling has this rule and this priority.
spec fn is_upheld_by(
  foul: Penalty,
  rows: [Boats<lanes>],
  pairs: [Encounters<lanes>],
  tick: Int,
) -> Bool {
  (first, second) = (first_of(foul), second_of(foul))
  if second >= pairs.size or second / lanes >= rows.size { return false }

  (a, b) = (rows[first / lanes], rows[second / lanes])
  x = b.hulls.x[second % lanes] - a.hulls.x[first % lanes]
  y = b.hulls.y[second % lanes] - a.hulls.y[first % lanes]
  foul.tick == tick
    and is_among(first % lanes, a.marks.racing)
    and is_among(second % lanes, b.marks.racing)
    and is_contact(x, y)
    and ruling_in(pairs[second][first % lanes]) is some(ruling)
    and ruling.rule == foul.rule
    and (ruling.priority is :first) == (foul.priority == first)
}
