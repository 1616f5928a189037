# Notes

## Open questions about the spec
- **May a hairline river cross a name that's 1 or 2 high?** With a half width of 0, rule 7's least distance is then 0 or less, so here it may.
- **Must a name be beside the part of its river that's in view?** Rule 7 measures to the whole course. So one that slid, say, may be near enough only to a stretch just outside the frame.

## Rules that must always hold
1. No name is printed over another or crosses the frame, whether or not it slid.
2. No name goes missing silently: each is either placed once or reported once as left off.
3. A name is left off only if every position proposed for it, slid ones included, is taken by a name that's at least as important.
4. A name gets all the room that it asked for, next to its own town or river.
5. Every score is exactly what a plain version gets by checking one box at a time.
6. The same features, options and seed always give the same map, on any number of cores.
7. A river's name is always beside its own river, and never in it. The shortest distance from its spine to the whole course, in view or not, is at least the half width, plus half the name's height, less 1. It's at most the half width, plus twice the height, plus 2.

## Other rules
- Importance is strict: one name outranks any number of less important ones.
- A name may cover another town's dot, or cross a river that isn't its own, sooner than be left off.
- A repair is silent: the caller isn't told that a layout needed one.
- Either side of a score may be in the vector, so long as the areas are exact.
- A river's name reads from left to right, or upward if it's upright, whichever way the river flows.
- A river's name is straight where the river bends too sharply to follow, and overhangs a river that's shorter than it.
- A position that wouldn't be beside its river is moved toward it or away from it, keeping its shape, until it just has its margin. The farther out it moves, the less it's preferred. It's dropped if that takes it away from the part of the river that's being named.
- A tiny name may slant a little from its river's angle.
- A river is named once, however long it is. Up to 24 places along it are tried, on both banks.
- With a frame, a river is named on its longest part that's in view. A name is left off, whatever its importance, if its feature is outside the frame or none of its positions fits inside, even by sliding.
- If none of a river's positions fits the frame, and its longest part in view is at least half as long as the name is wide, each slides in by the shortest move, keeping its shape. Those that then fit and are beside the river are proposed. With less in view nothing slides, and a town's name never does.
- That part is measured through all its points, between cuts that are rounded to whole numbers.
- A position that was moved or dropped for not being beside its river, and can't slide in from there, also tries to slide from where it was first laid.
- Without a frame, a name that has no rival is always placed.
- In a finished layout, no name has a better-looking position free. A repair doesn't promise that.
- The dots of towns whose names were left off still count as things to avoid.
- Both of a layout's lists are in the order of the features. Reordering the features can change the map.
