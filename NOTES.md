# Notes

## Open questions about the spec
- **How strictly do the less important names give way?** The spec doesn't say whether one name outranks two that are each a little less important. Here it does: see rule 3.
- **May a name cover a town's dot or cross a river?** The spec only forbids one label over another. Here a name avoids both where it can, but is printed over them sooner than left off.

## Rules that must always hold
1. No name is printed over another.
2. No name goes missing silently: each is either placed once or reported once as left off.
3. A name is left off only if every position proposed for it is taken by a name that's at least as important.
4. A name gets all the room that it asked for, next to its own town or river.
5. Every score is exactly what a plain version gets by checking one box at a time.
6. The same features, options and seed always give the same map.
