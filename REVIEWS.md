# Reviews

## 2027-01-09, of 639a99d
I found one bug.

### Bug: a tack or a gybe in the first tick isn't counted, so the wrong boat is penalized
**Input.** The pond's far corner is (60000, 60000). The start runs from (28000, 50000) to (32000, 50000), the finish from (20000, 10000) to (40000, 10000), and there are no buoys. Call `race` with `Weather { speed: 10_000, gusts: 0 }`, `Settings { time_limit: 6s }` and these two programs, which turn toward each other:

    boat 0:  load -127        boat 1:  load 127
             store rudder              store rudder
             wait                      wait

Both start on port tack, with a vane of -32768. Boat 0 stays on port. Boat 1 gybes in tick 1, as its track shows: fixes 0 to 2 have vanes of -32768, -32768 and 32703. They touch at tick 17.

**The right answer** is a `tacking` penalty for boat 1, with priority to boat 0. Boat 1 changed tack 1.6 s earlier and boat 0 never did, so README.md's first rule applies. Neither README.md nor NOTES.md excepts the first tick.

**What it did.** It gave boat 0 a `port_tack` penalty at tick 17, with priority to boat 1. If boat 1's program begins with one more `wait`, it gybes in tick 2, and gets the `tacking` penalty, at tick 18.

It also happens in the default wind of 3000 mm/s. Begin both programs with `load 255` and `store winch`, and boat 0 is penalized at tick 33, while it should still have its 2 s to respond. Even without an early contact it changes races, since boats dodge by who has priority. I sailed the demo's fleet twice over (12 boats) on the demo's course in a south wind, with seeds 0 to 999, and compared a copy of the plain race that counts the first tick. The order differed in 371 races, and the winner in 189. With the demo's own six boats, or its own weather, none did. src/referee.tests leaves that tick out too.

### For the owner to decide
README.md or NOTES.md gives the rule behind each of these, so they aren't bugs.
- **A millimeter can keep a boat from finishing.** Sail one Coot with no gusts from (40..60 m, 110 m) to (40..60 m, 10 m), leaving a buoy at y = 60 m to port. With the buoy at x = 50,000 it finishes in 115 s. At 50,001, the buoy is against the bend, and Coot has no buoy after 10 minutes. `Course` accepts both.
- **A berth beyond the first gate costs a loop.** Start four Coots with no gusts on (20..100 m, 100 m), with a starboard buoy at (80 m, 90 m) and the finish at (130 m, 30..70 m). Berths 2 and 3 are equally far from the buoy, and take 78 s and 96 s. `Course` accepts that too.
- **In a short contest, the order of entry decides who meets whom.** Until there have been as many races as entries, the draw's seed has no effect. With 24 entries, a limit of 6 and 12 races, entry 0 never meets entries 6 to 18.
- **A boat that's alone in its group wins by finishing.** With three entries and a limit of 2, the lone one shared first rank, though it was slower than the other winner.
- **A shortened report can show the wrong tack in a protest.** In 100 demo races with 100 mm, none of the 514 penalties kept the next fix of both boats, which has the wind that the umpire judged by. In 12, a fix that was kept shows the other tack.
- **A replay can cut inside a buoy that counts.** Of 600 demo tracks, none did at 250 mm, one at 500 mm, 7 at 1 m and 47 at 2 m.
- **With a long time limit, one idle entry uses a lot of memory,** even in a contest, which holds whole tracks while it sails. The demo's fleet and an empty program took 720 MB for four races with a limit of a week.

### What else I tried, and found nothing
- `race` and `series` against the plain race, for 337,000 generated races, including 2,800 series of 33 to 257 races. They had random courses on ponds of 6 m to 10 km, up to 66 boats, 255 gusts and 700 cycles, and both real and generated programs. Each penalty's tick was within both tracks.
- `assemble` on 3 million odd sources, each character below U+3100 in ten places, and numbers that overflow.
- Programs written to be slow to fuse or to run, a contest of 2,000 entries and 500 races with no time to sail, and the largest time limit and penalty. The slowest took 3 s.
- Grazes between ticks: 400 demo races had two, and neither was more than 2 mm deep. A boat that only circles on the start line took 217 penalties in 200 races, and caused 2.
- The three demos.

## 2027-01-09, again, of 9c52543
The code is the same as in the review above, whose bug is still there. I found one more.

### Bug: a boat that holds its course in a steady wind is penalized for changing tack
**Input.** The pond's far corner is (60000, 60000). The start runs from (38000, 50000) to (42000, 50000), the finish from (18000, 30000) to (38000, 30000), and there are no buoys. Call `race` with `Weather { from: degrees(31), speed: 4000, gusts: 0 }`, which blows straight down the leg, and `Settings { time_limit: 5s }`. Boat 1 never touches its rudder, and boat 0 gybes and turns into it:

    boat 0:  load 255         boat 1:  load 255
             store winch               store winch
             load 48                   wait
             store rudder
             wait
             load -127
             store rudder
             stay: jump stay

**The right answer** is a penalty for boat 0 when they touch, at tick 34. Boat 1 has one heading in every fix, and the wind's direction never changes, so it can't have changed tack. Boat 0 gybed in tick 4. Whichever tack boat 1 is on, that gives it priority for 2 s, and it keeps that for 2 s more. With the wind from 30°, boat 0 does get the penalty, at tick 34.

**What it did.** It gave boat 1 a `tacking` penalty at tick 34, with priority to boat 0. Boat 1's vane reads 32753, except in fixes 6, 14, 17 and 18, where it reads -32768. So the umpire saw it gybe six times before the contact. The same fixes flicker when it sails alone, so it isn't boat 0's shadow, and neither boat changes tack in the first tick.

It takes a heading that's almost exactly downwind, but a downwind start gives that to every boat. I sailed boat 1's program alone, straight down a steady wind of 3000 mm/s, from each whole degree. In 24 of the 360, it changed tack between 4 and 30 times.

### For the owner to decide
- **A boat that's hit from behind can get the penalty.** `overtaking` ends at 1 m and a contact begins at 70 cm, so a follower that closes slowly, a little to leeward, has priority when it hits. In 400 demo races, 132 of the 2,065 penalties were `windward_boat` ones for a boat that was over 60 cm ahead, on the same heading to within 20°. One is at tick 475 with seed 3.
- **When time runs out, the boat that's nearest the finish line can lose,** since the distance is to the line's middle. On the course of README.md's first race, with no gusts and a limit of 47 s, enter two programs that only set the winch, to 255 and to 140, and then an empty one. Boat 0 ends 0.3 m from the line, and is placed behind boat 1, which is 5.2 m from it.
- **A strong wind has almost no gusts at the windward end,** since they start on the pond and have drifted on by the time they've built. At the demo's first buoy, after the first 30 s, gusts change the wind by a tenth or more for 28% of the time at 1000 mm/s, 8% at 3000 and 0.4% at 10,000. At its last buoy, that's 33%, 34% and 13%. At 10,000, fewer than 3 of the 12 gusts are centered on the pond, on average.
- **With many cycles, one entrant can make a series take minutes.** Replace the demo's last boat with `load [0]`, `add [wind_speed]`, `store 0`, 250 lines of `fetch [0]`, and `store rudder`. With 65,535 cycles, 32 races take 10 s and 33 take 76 s, though the 33 take 10 s by `race` on four cores. A program that I tuned for this took 155 s against 8 s. With the default cycles, neither took over a second for 1,200 races.
- **No boat is hailed in the first tick.** Two boats that start 2 m apart both read a `hail_range` of 127 in tick 1, and one reads 20 from tick 2. Whoever fixes the earlier review's bug may want to settle this with it.

### What else I tried, and found nothing
- The package from outside: `stet add` to a new program with all five of README.md's examples, and then its `stet build`, `stet prove` (68 s) and `stet release`. Both builds print the same.
- `race` and `series` against the plain race, for 150,000 races, half of them in a build with `--no-avx512`. They had ponds as narrow as 0 mm, lines on the bank, up to 300 boats, winds from 0 mm/s, seeds that wrap, 0 to 4,097 cycles, and the real skippers with a few bytes changed.
- Grazes between ticks in the strongest wind: 400 demo races had two, neither more than 3 mm deep.
- Keeping 4,000 reports, which takes about as much memory as keeping the plain race's, and README.md's counts of the demo's fixes.
