# Notes

## Open questions
SPEC.md is a short brief, so these were decided here. The club may want them otherwise.
- **May a controller sense more than the vane?** A vane alone can't find a buoy, so it also reads a compass, its speed, the next buoy and the nearest boat.
- **What does a penalty cost?** Time, which is added to the boat's finish. Hulls pass through each other, so a foul never slows the boat that had priority.
- **Does an extra loop around a buoy spoil the rounding?** No. It only wastes time.

## Rules that must always hold
1. A buoy counts only when my whole track has rounded it on the required side, and in order. If I sail back and unwind it, it stops counting.
2. Nobody finishes without every buoy, and nobody is placed ahead of a boat that did better.
3. Every penalty names the rule and the boat that had priority, and never goes to that boat.
4. My controller gets the same cycles in each tick as everyone else's.
5. No entrant's bytes can crash or stall a race.
6. The same course, wind and programs always give the same race, and the order of the entries decides only who starts where.
