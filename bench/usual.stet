// The load that the package is tuned on: a series of 1,200 races, and then 200 of them one at a
// time. The argument is how many rounds of that to sail. The answers go to standard output, so that
// two builds can be compared, and the times go to the log.

import regatta { Report, Weather }
import ./entries

fn main() {
  rounds = Env.args().first()?.to_int() else 3
  fleet = entries.fleet()
  var in_series = 0s, in_races = 0s
  for round in 0..rounds {
    course = entries.course(3 + round % 3)
    seed = u64(10_000 * round)
    start = Clock.monotonic()
    for score in regatta.series(course, Weather { seed }, fleet, 1200) { Console.print("{score}") }

    middle = Clock.monotonic()
    var digest: u64 = 0
    for number in 0..200 {
      lineup = regatta.lineup(seed, fleet.size, number).map(entry => fleet[entry])
      digest = digested(digest, regatta.race(course, Weather { seed: seed + u64(number) }, lineup))
    }

    Console.print("The races' digest is {digest}.")
    in_series += middle - start
    in_races += Clock.monotonic() - middle
  }

  Log.line("The series took {in_series.ms()} ms, and the single races {in_races.ms()} ms.")
}

fn digested(so_far: u64, report: Report) -> u64 {
  var sum = 0
  for standing in report.order { sum += standing.boat * standing.place }
  for foul in report.penalties {
    sum += foul.tick * foul.offender + foul.priority + Int(foul.rule)
  }

  for track in report.tracks {
    for fix in track {
      sum += fix.position.x + fix.position.y + fix.heading + fix.vane
    }
  }

  so_far *% 1_000_003 +% u64(sum)
}
