// Sails one race on the club's course, and prints the result.

import regatta { Report, Weather }
import ./club { names }

fn main() {
  print_race(regatta.race(club.course(), Weather { seed: 1 }, club.fleet()))
}

fn print_race(report: Report) {
  for standing in report.order {
    result = match standing.outcome {
      :finished(finish) =>
        "{seconds(finish.corrected)}, after {seconds(finish.elapsed)} on the water"
      :unfinished(progress) => "out of time, with {progress.buoys.with_noun("buoy", "buoys")}"
    }

    Console.print("{standing.place}. {names[standing.boat].pad_end(8)} {result}")
  }

  for penalty in report.penalties {
    (offender, priority) = (names[penalty.offender], names[penalty.priority])
    time = seconds(regatta.tick_length * penalty.tick)
    Console.print("At {time}, {offender} fouled {priority}: {penalty.rule.wording}.")
  }
}

fn seconds(time: Duration) -> Text { "{time.float_seconds().to_fixed(1)} s" }
