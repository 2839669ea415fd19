// An arena for byte-programmed model sailboats.
//
// Load each entrant's bytes as a Program, lay out a Course, and call `race`. README.md describes
// the controller and the club's rules. Distances are in millimeters, with x to the east and y to
// the north, and a tick is a tenth of a second.

pub module

import ./src/assembler
import ./src/contest as contests
import ./src/course as courses
import ./src/draw
import ./src/geometry
import ./src/plain/boat
import ./src/plain/rules
import ./src/plain/umpire
import ./src/plain/voyage
import ./src/plain/wind
import ./src/program
import ./src/race as racing
import ./src/ranking
import ./src/report
import ./src/score
import ./src/series as scoring
import ./src/settings as options
import ./src/shortening
import ./src/stages as staging
import ./src/standings
import ./src/start_line
import ./src/tracks

// What goes into a race.
pub type Program = program.Program
pub type Course = courses.Course
pub type Buoy = courses.Buoy
pub type Line = courses.Line
pub type Point = geometry.Point
pub type Coordinate = geometry.Coordinate
pub type Angle = geometry.Angle
pub type Side = boat.Side
pub type Weather = wind.Weather
pub type WindSpeed = wind.WindSpeed
pub type Settings = options.Settings
pub type Tolerance = shortening.Tolerance
pub type Stage = staging.Stage

// What comes out of it.
pub type Report = report.Report
pub type Standing = standings.Standing
pub type Outcome = standings.Outcome
pub type Finish = standings.Finish
pub type Progress = standings.Progress
pub type Penalty = umpire.Penalty
pub type Rule = rules.Rule
pub type Fix = tracks.Fix
pub type Helm = boat.Helm
pub type Score = score.Score
pub type Row = ranking.Row
pub type RaceResult = ranking.RaceResult

// Why something was refused.
pub type BadProgram = program.BadProgram
pub type BadSource = assembler.BadSource
pub type SourceProblem = assembler.SourceProblem
pub type BadCourse = courses.BadCourse
pub type CrowdedStart = start_line.CrowdedStart
pub type BadContest = staging.BadContest

pub const tick_length: Duration = voyage.tick_length

// Turns a compass angle in degrees into an Angle, which has 65,536 steps to a turn.
pub fn degrees(count: Int) -> Angle { geometry.degrees(count) }

// Turns a program's text into the bytes that `Program.new` takes.
pub fn assemble(source: Str) -> List<u8> fails BadSource { assembler.assemble(source) }

// Sails one race, with a boat for each program. They start in that order along the start line.
// The settings' tolerance shortens the report's tracks, and changes nothing else.
pub fn race(
  course: Course,
  weather: Weather,
  programs: [Program],
  settings: Settings = Settings {},
) -> Report fails CrowdedStart {
  // No bytes, course, weather or settings can crash or stall it.
  claim never panics
  claim terminates

  claim fails == start_line.is_crowded(course, programs.size)
  claim if succeeds { result.is_scored_fairly(programs.size, settings.penalty) }
  claim if succeeds { result.is_true_to_its_tracks(course, settings.time_limit) }
  claim if succeeds {
    whole = racing.whole_race(course, weather, programs, options.SailingSettings(settings))
    whole.is_true_to_its_tracks(course, settings.time_limit)
      and whole.has_whole_tracks()
      and result.is_shortened_from(whole, settings.tolerance)
  }

  racing.race(course, weather, programs, settings)
}

// Sails many races on all cores, and returns each program's score, in the order of entry. Race k
// has the gusts of the weather's seed plus k, and the berths that `lineup` names. A round has a
// race for each program and gives it each berth once, so whole rounds are fairest.
pub fn series(
  course: Course,
  weather: Weather,
  programs: [Program],
  races: Size,
  settings: Settings = Settings {},
) -> List<Score> fails CrowdedStart {
  claim fails == (races > 0 and start_line.is_crowded(course, programs.size))
  claim if succeeds { result.size == programs.size }

  scoring.series(course, weather, programs, races, settings)
}

// Which entry has each berth in one race of a series, from the start line's `from` end. The seed is
// the series' own, and entries and races are both counted from 0. It doesn't sail anything.
pub fn lineup(seed: u64, entries: Size, number: Size) -> List<Size> {
  claim draw.has_each_entry_once(result, entries)
  claim result == draw.lineup(seed, entries, number)  // So `draw.a_round_is_fair` holds of it too.

  draw.lineup(seed, entries, number)
}

// Sails every race of the stages on all cores, and returns the table's rows in rank order. Race k
// has the gusts of its stage's seed plus k, and is sailed in the groups that `groups` names. Each
// entry drops its `discards` highest scores. The seed is the draw's.
pub fn contest(programs: [Program], stages: [Stage], discards: Size = 0, seed: u64 = 0) -> List<Row>
    fails BadContest {
  claim if succeeds { ranking.has_a_row_for_each(result, programs.size) }
  claim if succeeds { ranking.is_in_rank_order(result) }
  claim fails == contests.is_refused(stages, discards)

  // So each result is its group's, as that function claims.
  claim if succeeds { result == contests.contest(programs, stages, discards, seed) }

  contests.contest(programs, stages, discards, seed)
}

// The entries in each group of one race of a contest, in berth order. The seed is the draw's, and
// races count from 0, straight through the stages. A race that the contest doesn't have has no
// groups. It doesn't sail anything.
pub fn groups(entries: Size, stages: [Stage], number: Size, seed: u64 = 0) -> List<List<Size>>
    fails BadContest {
  claim fails == stages.any(stage => stage.limit == 0)
  claim if succeeds { result == staging.groups(entries, stages, number, seed) }

  staging.groups(entries, stages, number, seed)
}
