# Reviews

## 2027-01-07, of f6f1a24
I called `place` on some 28,000 random maps and revisions, with ties, odd courses, and numbers at the limits. Each was also shuffled, and given back as kept. None panicked, needed a repair or moved when given back, and none changed with its order while the features with given positions kept theirs. I also checked 6,000 revisions of towns against a separate version of the rules on covering and looks, compared one, three and four cores, and timed piles, rows, fine units, traced rivers and a million towns.

Below, unless it says otherwise, a name is 50 by 12, a dot has radius 2, and the options are the defaults.

### Bug: an important name is left off to make room for less important ones
- **Input:** the frame is (0,0) to (150,30). It has two cities, A at (110,15) with importance 2,000,000 and B at (135,25) with 1,000,000. It has two hamlets, C at (140,15) with importance 2 and D at (45,20) with 1.
- **Right answer:** A and B are both named. NOTES.md says that "one name outranks any number of less important ones", and SPEC.md that the less important names are the ones left off. There's room: with the hamlets out of the list, or with no trials, A is at (57,0) to (107,12), and B at (81,16) to (131,28).
- **What it did:** it left off B, and named both hamlets. A is at (57,18) to (107,30), C at (87,0) to (137,12), and D at (20,4) to (70,16). B is lost with 99 of the seeds 0 to 99, and with all of them at 100,000 trials, so it isn't bad luck. Rule 3 holds, since A is in B's way, but A only stands there when the hamlets are on the map.
- **On a whole sheet:** I spread 5,000 towns in four classes over a square of 1,400, with names 30 to 70 wide. The top class lost 17 of its 1,253 names when it was placed alone, and 69 when the lower classes were there.

### For the owner to decide
NOTES.md allows the first three, and says nothing of the rest.
1. **Rivals still go by the list,** against the ticket's "same map in any order". That's the open question in NOTES.md, and joining two finished sheets meets it. I placed the two halves of a sheet of 5,000 apart, and gave them back together as kept. Reversing the list then changed 70 results, and 20 names that had been placed were left off.
2. **A river can go unnamed on an empty page.** Its name is 12 high in each of these.
   - In the frame (0,0) to (600,400), the course (361,-44) (355,-4) (345,33) (338,73) (348,111) has half width 8 and a name 114 wide. It's left off, though that much of it is in view.
   - In that frame, the course (60,187) (96,203) has half width 2 and a name 154 wide. It's left off, though all of it is at least 60 from the edge.
   - In the frame (0,0) to (1000,600), with (0,0) to (1000,60) reserved, the course (0,5) (1000,5) (1100,5) (1100,300) (300,300) has a name 80 wide. It's left off, though 700 of it runs through the open middle of the page.
3. **A given spine may fold back on itself,** so that the name is printed over its own letters. On the course (0,100) (400,100), an 80 by 12 name that's pinned to (100,90) (141,90) (101,90) holds, with no report.
4. **Time grows with the number of names times the number of areas.** With a small area beside each town, as for a symbol, 50,000 towns took 2.7 s and 200,000 took 46 s. Without areas they took 0.2 s and 0.9 s. README.md only gives times for a hundred areas.
5. **An upside-down area is ignored without a word,** which is an easy slip where y grows upward. With `Rect { left: 0, top: 100, right: 200, bottom: 0 }` reserved, a town at (100,50) is named in the middle of it. A test expects this, but neither README.md nor NOTES.md says so. As a frame, the same rectangle leaves every name off.
6. **Annealing can lose names that fit without it,** though README.md says that more trials fit more. Of 100 equal towns that are 26 apart in a row, all are named with no trials, and four are left off with the usual 800. On random maps, more trials always helped.
