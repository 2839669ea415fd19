# Reviews

## 2027-01-09, of 639a99d
I found one bug.

### Bug: a tack or a gybe in the first tick isn't counted, so the wrong boat is penalized
**Input.** The pond's far corner is (60000, 60000). The start runs from (28000, 50000) to (32000, 50000), the finish from (20000, 10000) to (40000, 10000), and there are no buoys. Call `race` with `Weather { speed: 10_000, gusts: 0 }`, `Settings { time_limit: 6s }` and these two programs, which turn toward each other:

    boat 0:  load -127        boat 1:  load 127
             store rudder              store rudder
             wait                      wait

Both start on port tack, with a vane of -32768. Boat 0 stays on port. Boat 1 gybes in tick 1, as its track shows: fixes 0 to 2 have vanes of -32768, -32768 and 32703. They touch at tick 17.

**The right answer** is a `tacking` penalty for boat 1, with priority to boat 0. Boat 1 changed tack 1.6 s earlier and boat 0 never did, so README.md's first rule applies. Neither README.md nor NOTES.md excepts the first tick.

**What it did.** It gave boat 0 a `port_tack` penalty at tick 17, with priority to boat 1. If boat 1's program begins with one more `wait`, it gybes in tick 2, and gets the `tacking` penalty, at tick 18.

It also happens in the default wind of 3000 mm/s. Begin both programs with `load 255` and `store winch`, and boat 0 is penalized at tick 33, while it should still have its 2 s to respond. Even without an early contact it changes races, since boats dodge by who has priority. I sailed the demo's fleet twice over (12 boats) on the demo's course in a south wind, with seeds 0 to 999, and compared a copy of the plain race that counts the first tick. The order differed in 371 races, and the winner in 189. With the demo's own six boats, or its own weather, none did. src/referee.tests leaves that tick out too.

### For the owner to decide
README.md or NOTES.md gives the rule behind each of these, so they aren't bugs.
- **A millimeter can keep a boat from finishing.** Sail one Coot with no gusts from (40..60 m, 110 m) to (40..60 m, 10 m), leaving a buoy at y = 60 m to port. With the buoy at x = 50,000 it finishes in 115 s. At 50,001, the buoy is against the bend, and Coot has no buoy after 10 minutes. `Course` accepts both.
- **A berth beyond the first gate costs a loop.** Start four Coots with no gusts on (20..100 m, 100 m), with a starboard buoy at (80 m, 90 m) and the finish at (130 m, 30..70 m). Berths 2 and 3 are equally far from the buoy, and take 78 s and 96 s. `Course` accepts that too.
- **In a short contest, the order of entry decides who meets whom.** Until there have been as many races as entries, the draw's seed has no effect. With 24 entries, a limit of 6 and 12 races, entry 0 never meets entries 6 to 18.
- **A boat that's alone in its group wins by finishing.** With three entries and a limit of 2, the lone one shared first rank, though it was slower than the other winner.
- **A shortened report can show the wrong tack in a protest.** In 100 demo races with 100 mm, none of the 514 penalties kept the next fix of both boats, which has the wind that the umpire judged by. In 12, a fix that was kept shows the other tack.
- **A replay can cut inside a buoy that counts.** Of 600 demo tracks, none did at 250 mm, one at 500 mm, 7 at 1 m and 47 at 2 m.
- **With a long time limit, one idle entry uses a lot of memory,** even in a contest, which holds whole tracks while it sails. The demo's fleet and an empty program took 720 MB for four races with a limit of a week.

### What else I tried, and found nothing
- `race` and `series` against the plain race, for 337,000 generated races, including 2,800 series of 33 to 257 races. They had random courses on ponds of 6 m to 10 km, up to 66 boats, 255 gusts and 700 cycles, and both real and generated programs. Each penalty's tick was within both tracks.
- `assemble` on 3 million odd sources, each character below U+3100 in ten places, and numbers that overflow.
- Programs written to be slow to fuse or to run, a contest of 2,000 entries and 500 races with no time to sail, and the largest time limit and penalty. The slowest took 3 s.
- Grazes between ticks: 400 demo races had two, and neither was more than 2 mm deep. A boat that only circles on the start line took 217 penalties in 200 races, and caused 2.
- The three demos.
