// Sails the winter contest of 600 races, and prints the table and how long it took.

import regatta { Weather }
import ./club { names }

const races = 600

fn main() {
  start = Clock.monotonic()
  scores = regatta.series(club.course(), Weather {}, club.fleet(), races)
  took = Clock.monotonic() - start

  Console.print("Boat        Points      Wins  Finishes Penalties")
  for boat in List.filled_by(names.size, boat => boat).sorted_by(boat => scores[boat].points) {
    score = scores[boat]
    columns = [score.points, score.wins, score.finishes, score.penalties]
    Console.print(names[boat].pad_end(8) + columns.map(number => "{number}".pad_start(10)).join(""))
  }

  Console.print("{races} races took {took.ms()} ms.")
}
