# Notes

## Rules that must always hold
1. No name is printed over another or over a reserved area, or crosses the frame, even if it slid or is pinned.
2. No name goes missing silently: each is either placed once or reported once as left off.
3. A name is left off only if every position proposed for it, slid ones included, is taken by a pin that holds, or by a name that's at least as important.
4. A name gets all the room that it asked for, next to its own town or river.
5. Every score is exactly what a plain version gets by checking one box at a time.
6. The same features, options and seed always give the same map, on any number of cores and in any order of the list. Features that are alike in every respect may trade results. Only the order of two *rivals* can matter: equally important names, both pinned or both kept, whose usable positions overlap. The list decides between those, by rules 8 and 9, since that's how a caller picks the winner. That may move other names too.
7. A river's name is always beside its own river, and never in it. The shortest distance from its spine to the whole course, in view or not, is at least the half width, plus half the name's height, less 1. It's at most the half width, plus twice the height, plus 2.
8. Usable pins are taken most important first, and then in list order. Each holds unless it overlaps one that already holds.
9. A kept name leaves its usable position only if, in the finished map, that's overlapped by a pin that holds, a more important name, or an equally important one that's earlier in the list and in its own kept position. So a finished map that's given back unchanged stays as it is, with any seed.
10. No name leaves its given position silently. It's reported once, with the first reason that applies: unfit, out of bounds or displaced.
11. Every position and every report is credited to the right feature, by its place in the caller's list.
12. No name is in another feature's river while one of its positions is free, dry and clear of dots, unless it's in its given position, or would have to start covering a kept one. Wet or dry goes by the true distance from the course to a town's box, or to a river name's letters, however finely the course is traced. Rounding may decide within 2 units of a bank, but a course that runs right through a name always counts. A name's own river never counts against it.
13. No name is left off if it could take one of its positions after a single other name, of any importance, moved to another of its own. The two new positions must be clear of each other, and may overlap only names that are less important than the one let in. Those move or are left off. This *step* comes before looks, with any number of trials. It never moves a name out of its given position, and isn't made where either new position overlaps a pin that holds or another's usable kept position.
14. A layout that fails its audit is *repaired*, and the caller isn't told. Only a bug in the search leads to that. A repair keeps rules 1 to 11, but needn't keep 12 or 13, or give a name its best-looking free position.

## Other rules
Which names are placed
- Importance is strict: one name outranks any number of less important ones. Where the rules leave a choice between equals, the search makes it, by the seed and by the features themselves: where they are, and then all else about them.
- A name may cover another town's dot, or cross another's river, sooner than be left off. So without a frame or a reserved area, one that has no other name in its way is always placed.
- Of the steps that would let a name in, the one that costs least in looks and in names pushed out is made. Steps are made last, so a name may displace a less important kept one, though a step could have let it in elsewhere.

Looks
- No name has a better-looking position free, unless it's in its given position, or would have to start covering a kept one.
- Every dot counts as a thing to avoid, even if its town is hidden or its name is left off. A hairline, or a dot of no size, has ink out to 1 unit. Two features with the very same river each count it as another's.
- A river name's letters are a strip along each piece of its spine, as high as the name, with square ends.

Rivers' names
- A river is named once, however long it is. Up to 24 places along it are tried, on both banks.
- A name reads from left to right, or upward if it's upright, whichever way the river flows. It's straight where the river bends too sharply to follow, overhangs a river that's shorter than it, and may slant a little from the river's angle if it's tiny.
- A position that breaks rule 7 is moved toward the river or away from it, keeping its shape, until it just has its margin. The farther out it moves, the less it's preferred. It's dropped if that takes it away from the part of the river that's being named.
- Rule 7 lets a hairline cross a name that's 1 or 2 high, and lets a name be near enough only to a stretch just outside the frame.

Frames and areas
- A feature that's out of view is left off, whatever its importance. A town is in view if its center is in the frame or on its edge. A river is in view if any part of it is, between cuts that are rounded to whole numbers. A name with no position inside the frame, even by sliding, is left off too, unless its given position is used.
- If none of a river's positions fits the frame, each *slides* in by the shortest move, keeping its shape. One that was moved or dropped for breaking rule 7, and can't slide in from there, also tries from where it was first laid. Those that then fit and are beside the river are proposed.
- A river's name slides only if its whole course is in view, however short it is, or if its longest part in view, measured through all its points, is at least half as long as the name is wide. A town's name never slides.
- Positions are worked out, and slide, as if nothing were reserved. Those that overlap an area are then dropped.

Given positions
- A given spine's reading direction goes by its two ends, so it may bend as sharply as its author likes. One that ends where it began is unfit.
- A name that isn't in its given position may cover another's usable kept position only if each of its proposed positions overlaps such a position or another name. That goes for a kept position whose own name was displaced, too. A pin that doesn't hold keeps nobody away.
