# Notes

## Open questions
SPEC.md is a short brief, so these were decided here. The club may want them otherwise.
- **May a controller sense more than the vane?** A vane alone can't find a buoy, so it also reads a compass, its speed, the next buoy and the nearest boat.
- **What does a penalty cost?** Time, which is added to the boat's finish. Hulls pass through each other, so a foul never slows the boat that had priority.
- **Does an extra loop around a buoy spoil the rounding?** No. It only wastes time.
- **Should a series change who starts next to whom?** It doesn't. It only rotates the line, so each program keeps its two neighbors, and that favors some however many races are sailed. Reversing the entries of six benchmark programs moved their points by up to 9% over 6,000 races, and changed their ranking. Shuffling the berths for each turn of the line would even that out.
- **Does a boat have to loop a buoy that it could just pass?** Yes, if the buoy's side is against the course's bend, even by a millimeter. So a slalom that's meant to be straight has to be exactly so. A boat whose berth is already beyond the first buoy's gate has to loop it too. The club could count a plain pass, or refuse such courses.
- **Who has room when two buoys are less than 8 m apart?** A boat is in one buoy's zone at a time, and only enters the next once it has left the last. So the first boat to come within 4 m of the second buoy can lose its room to one that passed wide of the first. Each zone could be kept separately.
- **Is a graze between two ticks a contact?** No. The umpire only looks at the end of each tick. In a 10 m/s wind that misses about one contact in 700, and none that was tried was closer than 69 cm. It could follow the boats' whole moves.

## Rules that must always hold
1. A buoy counts only when my whole track has rounded it on the required side, and in order. If I sail back and unwind it, it stops counting.
2. Nobody finishes without every buoy, and nobody is placed ahead of a boat that did better.
3. Every penalty names the rule and the boat that had priority, and never goes to that boat.
4. My controller gets the same cycles in each tick as everyone else's.
5. No entrant's bytes can crash or stall a race.
6. The same course, wind and programs always give the same race, and the order of the entries decides only who starts where.

## Other rules
- Boats start at rest, spread evenly along the start line in the order of entry, and all head the way the first leg runs. A fleet is refused unless the line has 2 m for each boat.
- A boat finishes by crossing the finish line between its ends, from the last leg's side, and then leaves the water. Its time, and the buoys that it has, are worked out within the tick. The umpire doesn't judge it in that tick.
- The time limit is rounded down to a whole tick.
- Boats that run out of time are placed after the finishers, by buoys and then by distance to the next target. Their penalties don't move them.
- Boats that tie share a place. In a series, points are the sum of places, and only a finisher can win a race.
- A fix has the vane that the boat sailed by in that tick. The umpire judges by the wind at the tick's end, which is in the next fix.
- Touching a buoy or the bank isn't a foul. The bank slows a boat and stops it from leaving the pond.
- A boat never goes astern, and one that has stopped can still turn slowly.
- A boat with priority may steer as it likes, even toward the other boat.
- If no rule has been able to tell two boats apart, as in a dead heat, their contact isn't penalized until one can. If one has, its ruling stands through a dead heat.
- If two boats change tack in the same tick, the later rules decide between them at once.
- A boat that has rounded a buoy keeps its room until it's more than 4 m away.
- A shadow lies along the sail's apparent wind for about 8 m, and takes up to half the wind. Where shadows overlap, only the deepest counts.
- A move over a buoy's exact center passes inside it.
- A buoy whose side is against the course's bend has to be looped.
- A course is refused if two buoys' gates meet on the water, since a boat could then pass both without rounding either. So is one with a buoy on the bank, a leg of no length, a line beyond the pond, or a last leg that starts in line with the finish, to within the rounding of a millimeter.
