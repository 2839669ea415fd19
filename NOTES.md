# Notes

## Open questions
None.

## Rules that must always hold
1. A buoy counts only when my whole track has rounded it on the required side, and in order, and nobody finishes without every buoy. If I sail back and unwind one, it stops counting. That holds of my track in the report, at any tolerance, which finishes on its last move if I finished, and otherwise never.
2. Nobody is placed ahead of a boat that did better. So when time runs out, I'm never placed behind a boat that has the same buoys and farther to go.
3. Every penalty names the rule and the boat that had priority, and never goes to that boat.
4. My controller gets the same cycles in each tick as everyone else's.
5. No entrant's bytes can crash or stall a race.
6. The same inputs always give the same race, series or contest. The order of the entries decides only who starts where, and how a contest lists entries that share a rank.
7. In each whole round of a series, my program starts once from every berth.
8. A race has the same result in a series or a contest as by itself. A series' scores are exactly the sum of its races, each with the berths that the package names for it. In a contest, I sail exactly once in every race, and my result is exactly what my group gives.
9. In a contest's table, nobody ranks ahead of an entry that has fewer net points, or as many and the better tie-break.
10. The tolerance never changes a place, an outcome or a penalty, and a replay of my track is never farther than the tolerance from where my boat really was.
11. Every tack or gybe of mine counts, and none that I didn't make.

## Other rules
- Boats start at rest, spread evenly along the start line in the order of entry, and all head the way the first leg runs.
- A series with no races accepts a fleet that doesn't fit the line.
- A finisher's time, and the buoys that it has, are worked out within the tick. It then leaves the water, and the umpire doesn't judge it in that tick.
- The time limit is rounded down to a whole tick.
- Boats that run out of time are placed after the finishers, and their penalties don't move them.
- A fix has the vane that the boat sailed by in that tick, while the umpire judges by the wind at the tick's end. In a very light wind or a deep shadow, the vane can also be on one side of the centerline while the boat is on the other tack.
- A graze between two ticks isn't a contact, since the umpire only looks at the end of each.
- A penalty only costs added time. Hulls pass through each other, so a foul never slows the boat that had priority.
- Touching a buoy or the bank isn't a foul. The bank slows a boat and stops it from leaving the pond.
- A boat never goes astern, and one that has stopped can still turn slowly.
- A boat with priority may steer as it likes, even toward the other boat.
- If no rule has been able to tell two boats apart, as in a dead heat, their contact isn't penalized until one can. If one has, its ruling stands through a dead heat.
- A wind is in whole millimeters a second, east and north. So even a gust that blows along the breeze can turn it a little, and change the tack of a boat that's exactly in line with it. A dead calm counts as a north wind.
- If two boats change tack in the same tick, the later rules decide between them at once.
- A shadow is cast from a boat's new heading, with the vane that it sailed by. So it swings with that tick's turn, and isn't quite along the apparent wind. It's about 8 m long, and takes up to half the wind. Where shadows overlap, only the deepest counts.
- A move over a buoy's exact center passes inside it.
- An extra loop around a buoy doesn't spoil the rounding. It only wastes time.
- A course is refused if two buoys' gates meet on the water, since a boat could then pass both without rounding either. So is one with a buoy on the bank, a leg of no length, a line beyond the pond, or a last leg that starts in line with the finish, to within the rounding of a millimeter.
- A contest refuses a limit of 0 even in a stage that has no races, and makes both of its refusals even with no programs. `groups` refuses that limit whichever race is asked for.
- With no entries, a race of a contest has no groups.
- The tolerance only bounds positions. It's measured in a straight line, from the replay's exact position before any rounding, and a replay may be exactly that far off. A heading, a vane or a helm may have been anything between two fixes.
