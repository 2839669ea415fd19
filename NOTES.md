# Notes

## Open questions
SPEC.md is a short brief, so these were decided here. The club may want them otherwise.
- **May a controller sense more than the vane?** A vane alone can't find a buoy, so it also reads a compass, its speed, the next buoy and the nearest boat.
- **What does a penalty cost?** Time, which is added to the boat's finish. Hulls pass through each other, so a foul never slows the boat that had priority.
- **Does an extra loop around a buoy spoil the rounding?** No. It only wastes time.

## Rules that must always hold
1. A buoy counts only when my whole track has rounded it on the required side, and in order. If I sail back and unwind it, it stops counting.
2. Nobody finishes without every buoy, and nobody is placed ahead of a boat that did better.
3. Every penalty names the rule and the boat that had priority, and never goes to that boat.
4. My controller gets the same cycles in each tick as everyone else's.
5. No entrant's bytes can crash or stall a race.
6. The same course, wind and programs always give the same race, and the order of the entries decides only who starts where.

## Other rules
- Boats start at rest, spread evenly along the start line in the order of entry, and all head the way the first leg runs. A fleet is refused unless the line has 2 m for each boat.
- A boat finishes by crossing the finish line between its ends, from the last leg's side, and then leaves the water. Its time is worked out within the tick.
- Boats that run out of time are placed after the finishers, by buoys and then by distance to the next target. Their penalties don't move them.
- Boats that tie share a place. In a series, points are the sum of places, and only a finisher can win a race.
- A fix has the vane that the boat sailed by in that tick. The umpire judges by the wind at the tick's end, which is in the next fix.
- Touching a buoy or the bank isn't a foul. The bank slows a boat and stops it from leaving the pond.
- A boat never goes astern, and one that has stopped can still turn slowly.
- A boat with priority may steer as it likes, even toward the other boat.
- If no rule has been able to tell two boats apart, as in a dead heat, their contact isn't penalized until one can.
- A shadow lies along the sail's apparent wind for about 8 m, and takes up to half the wind. Where shadows overlap, only the deepest counts.
- A move over a buoy's exact center passes inside it.
- A buoy whose side is against the course's bend has to be looped.
- A course is refused if two buoys' gates meet on the water, since a boat could then pass both without rounding either. So is one with a buoy on the bank, a leg of no length, a line beyond the pond, or a last leg that starts in line with the finish.
