// Sails a contest of 24 entries and 1,200 races on the club's course. A panic fails the script.

import regatta { Program, Row, Stage, Weather }
import ../demo/club

const draw: u64 = 7

fn main() {
  skippers = club.fleet()
  programs = List.filled(12, skippers[0]) + List.filled(12, skippers[1])
  stages = [Stage { course: club.course(), weather: Weather {}, races: 1200 }]

  start = Clock.monotonic()
  rows = regatta.contest(programs, stages, seed: draw)
  Console.print("The contest took {Clock.monotonic() - start}.")

  if rows.size != 24 { panic("the table has {rows.size} rows") }
  for row in rows { check_berths(row) }
  by_entry = rows.sorted_by(row => row.entry)
  for number in [0, 25, 1199] { check_race(programs, stages, by_entry, number) }
}

fn check_berths(row: Row) {
  var starts = [[0; 12]; 2]
  for race in row.results { starts[race.group][race.berth] += 1 }
  if starts != [[50; 12]; 2] { panic("entry {row.entry} has its berths {starts} times") }
}

// Each result has to be what its group gives, when that's sailed as README.md shows.
fn check_race(programs: [Program], stages: [Stage], by_entry: [Row], number: Size) {
  var checked = 0
  for group, entries in regatta.groups(programs.size, stages, number, draw) {
    gusts = Weather { seed: u64(number) }
    report = regatta.race(club.course(), gusts, entries.map(entry => programs[entry]))
    for standing in report.order {
      ours = by_entry[entries[standing.boat]].results[number]
      alone = regatta.RaceResult {
        group,
        berth: standing.boat,
        place: standing.place,
        outcome: standing.outcome,
        penalties: report.penalties.count(foul => foul.offender == standing.boat),
        points: if standing.outcome is :finished(_) { standing.place } else { 13 },
      }

      if ours != alone {
        panic("race {number} has {ours}, and its group gives {alone}")
      }

      checked += 1
    }
  }

  if checked != 24 { panic("race {number} has {checked} boats") }
}
