// A model of a series, which the tests and the scripts share. It adds up single races as README.md
// says, and shares no scoring with the package.

import regatta { Program, Report, Score, Weather }

// Each entry's score in the races from number `first` on. `sail` is given a race's weather, and its
// programs in berth order.
pub fn sum_of_races(
  weather: Weather,
  programs: [Program],
  first: Size,
  races: Size,
  sail: fn(Weather, [Program]) -> Report fails regatta.CrowdedStart,
) -> List<Score> {
  var scores = List.filled(programs.size, Score {})
  for number in first..first + races {
    entries = regatta.lineup(weather.seed, programs.size, number)
    gusts = Weather { ..weather, seed: weather.seed +% u64(number) }
    report = sail(gusts, entries.map(entry => programs[entry]))
    for foul in report.penalties { scores[entries[foul.offender]].penalties += 1 }
    for standing in report.order {
      edit score = scores[entries[standing.boat]]
      score.points += standing.place
      if standing.outcome is :finished(_) {
        score.finishes += 1
        score.wins += Int(standing.place == 1)
      }
    }
  }

  scores
}
