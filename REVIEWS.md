# Reviews

## 2027-01-07, of f6f1a24
I called `place` on some 28,000 random maps and revisions, with ties, odd courses, and numbers at the limits. Each was also shuffled, and given back as kept. None panicked, needed a repair or moved when given back, and none changed with its order while the features with given positions kept theirs. I also checked 6,000 revisions of towns against a separate version of the rules on covering and looks, compared one, three and four cores, and timed piles, rows, fine units, traced rivers and a million towns.

Below, unless it says otherwise, a name is 50 by 12, a dot has radius 2, and the options are the defaults.

### Bug: an important name is left off to make room for less important ones
- **Input:** the frame is (0,0) to (150,30). It has two cities, A at (110,15) with importance 2,000,000 and B at (135,25) with 1,000,000. It has two hamlets, C at (140,15) with importance 2 and D at (45,20) with 1.
- **Right answer:** A and B are both named. NOTES.md says that "one name outranks any number of less important ones", and SPEC.md that the less important names are the ones left off. There's room: with the hamlets out of the list, or with no trials, A is at (57,0) to (107,12), and B at (81,16) to (131,28).
- **What it did:** it left off B, and named both hamlets. A is at (57,18) to (107,30), C at (87,0) to (137,12), and D at (20,4) to (70,16). B is lost with 99 of the seeds 0 to 99, and with all of them at 100,000 trials, so it isn't bad luck. Rule 3 holds, since A is in B's way, but A only stands there when the hamlets are on the map.
- **On a whole sheet:** I spread 5,000 towns in four classes over a square of 1,400, with names 30 to 70 wide. The top class lost 17 of its 1,253 names when it was placed alone, and 69 when the lower classes were there.

### For the owner to decide
NOTES.md allows the first three, and says nothing of the rest.
1. **Rivals still go by the list,** against the ticket's "same map in any order". That's the open question in NOTES.md, and joining two finished sheets meets it. I placed the two halves of a sheet of 5,000 apart, and gave them back together as kept. Reversing the list then changed 70 results, and 20 names that had been placed were left off.
2. **A river can go unnamed on an empty page.** Its name is 12 high in each of these.
   - In the frame (0,0) to (600,400), the course (361,-44) (355,-4) (345,33) (338,73) (348,111) has half width 8 and a name 114 wide. It's left off, though that much of it is in view.
   - In that frame, the course (60,187) (96,203) has half width 2 and a name 154 wide. It's left off, though all of it is at least 60 from the edge.
   - In the frame (0,0) to (1000,600), with (0,0) to (1000,60) reserved, the course (0,5) (1000,5) (1100,5) (1100,300) (300,300) has a name 80 wide. It's left off, though 700 of it runs through the open middle of the page.
3. **A given spine may fold back on itself,** so that the name is printed over its own letters. On the course (0,100) (400,100), an 80 by 12 name that's pinned to (100,90) (141,90) (101,90) holds, with no report.
4. **Time grows with the number of names times the number of areas.** With a small area beside each town, as for a symbol, 50,000 towns took 2.7 s and 200,000 took 46 s. Without areas they took 0.2 s and 0.9 s. README.md only gives times for a hundred areas.
5. **An upside-down area is ignored without a word,** which is an easy slip where y grows upward. With `Rect { left: 0, top: 100, right: 200, bottom: 0 }` reserved, a town at (100,50) is named in the middle of it. A test expects this, but neither README.md nor NOTES.md says so. As a frame, the same rectangle leaves every name off.
6. **Annealing can lose names that fit without it,** though README.md says that more trials fit more. Of 100 equal towns that are 26 apart in a row, all are named with no trials, and four are left off with the usual 800. On random maps, more trials always helped.

## 2027-01-07, of b7b50c7
The code is as it was for the review above, so I looked elsewhere, mostly from a package that imports this one.
- I measured names against the water in floats, beside rivers that are wide, bent, traced point by point or crossed by another. That found both bugs below.
- I checked 6,000 revisions that mix towns and rivers against a separate version of the rules on covering and looks. I also shuffled each, moving the kept and pinned features too, with only rivals held in order. None broke a rule or changed.
- I timed 100,000 towns on one small page (fresh, kept and pinned), 20,000 rivers on it, rows and lattices in fine units, and a sheet with a pile or with very large names. All took under 10 s, but for point 1 below.
- README.md's two samples work, and the demo's picture is well-formed XML at five sizes from 0 to 5,000.

The defaults are as above, and a river's name is 80 by 12. The *traced course* is the 401 points (x, x / 2), rounded down, for x from 0 to 400.

### Bug: a town's name is printed in a wide river, though there's room on the bank
- **Input:** a river has the traced course and half width 30. A town is on its bank at (100,87), 33 from the center line. Nothing else is on the map.
- **Right answer:** a position on dry land, such as (47,90) to (97,102), which is 7 clear of the water. README.md says that "names avoid other dots and rivers where they can". Three of the town's positions are dry and free, and it gets that one when the same river is given as just (0,0) (400,200).
- **What it did:** it put the name at (103,72) to (153,84), wholly in the water and across the center line. It does so with all the seeds 0 to 99, with no trials, and with 100,000.
- **A bend does it too.** With the course (112,166) (0,0) (132,-150) and half width 30, a town at (-24,-24) is named at (-21,-39) to (29,-27), across the center line. (-77,-39) to (-27,-27) is dry and free.
- **How often:** I put 72 towns on the banks of straight rivers at twelve angles, traced a unit at a time. Names went in the water when a dry position was free for 17 of them at half width 20, for 32 at 40, and for none at 10 or less.

### Bug: a river's name is printed across another river, though most of its bank is free
- **Input:** a river has the traced course, half width 50 and importance 5. A stream with half width 1 crosses it, from (120,240) to (300,-120).
- **Right answer:** a position that's clear of the stream, by the same sentence of README.md. At least 34 of the 48 that are proposed are free, and clear of both rivers. One is the spine from (71,-29) to (145,7), which it takes if (170,-100) to (300,90) is reserved.
- **What it did:** it gave the spine from (181,25) to (255,61), and the stream runs through the letters. The stream crosses the name with 79 of the seeds 0 to 99, and with no trials.
- **Small names do it too.** Take the hairline rivers (0,0) (400,400), with importance 5, and (100,280) (280,100), both with names 42 by 6. The second crosses the first one's name with 65 seeds of 100, and with no trials. With names 8 or 12 high, I didn't see this at half widths up to 20.

### For the owner to decide
1. **A few very large names slow the whole map,** and README.md's list of slow cases doesn't say so. 100,000 towns on a square of 12,000 took 0.4 s. With 50 more names of 4,000 by 800, as for regions, they took 7 s. With 200 of 20,000 by 5,000, which are wider than the map, they took 26 s.
2. **Another package can't print a `Layout` or a `Feature`,** though it can print `Options`. `"{layout}"` doesn't compile.
