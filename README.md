# labelplacer

A Stet package that positions town and river names on a map, so that no name is printed over another. It proposes positions for each name, improves the whole layout by simulated annealing, and reports the names that it had to leave off.

## Using it
Add it to your project with `stet add PATH/TO/THIS/FOLDER local/labelplacer`.

```stet
import local/labelplacer { Feature, Options, Point, River, Town, place }

fn main() {
  names = ["Ashford", "River Wend"]
  town = Town { center: Point { x: 100, y: 50 }, radius: 2 }
  river = River { course: [Point { x: 0, y: 90 }, Point { x: 120, y: 70 }, Point { x: 240, y: 95 }] }
  features = [
    Feature { shape: :town(town), width: 50, height: 12, importance: 9 },
    Feature { shape: :river(river), width: 72, height: 12, importance: 5 },
  ]

  layout = place(features, Options { seed: 7 })
  for label in layout.labels {
    name = names[label.feature]
    match label.position.spine {
      some(spine) => Console.print("{name} runs along {spine}")
      none => Console.print("{name} fills {label.position.boxes[0]}")
    }
  }

  for feature in layout.left_off { Console.print("no room for {names[feature]}") }
}
```

You measure the text and draw it, and the package only sees boxes. Features are named by their indexes in your list. All numbers are whole, and y grows downward.

- **A town's name** gets one box of the size that you gave, in one of sixteen positions around the dot. Above and to the right is preferred.
- **A river's name** gets a *spine* beside the river: a line for the middle of the letters to follow, as SVG's `textPath` does. A chain of upright boxes reserves the room around it. Level, gently curving stretches near the river's middle are preferred. The name is always beside its own river and never in it, and at the page's edge it may slide in to fit. NOTES.md has the exact rules.
- **Names avoid other dots and rivers.** None is in another's river while one of its positions is free, dry and clear of dots, except to respect a given position. Two names may touch, so include any white space that you want in their sizes.
- **Importance** is any Int, and only its order matters.
- **A name steps aside for another.** None is left off if it would fit once a single other name moved, pushing out only less important ones. A step never moves a name out of its given position, or covers another's.
- **The order of your list** doesn't change the map, though features that are alike in every respect may trade results. The one exception is under "Revising a map".

| Option | Default | What it does |
|-|-|-|
| `seed` | 0 | The same features, options and seed always give the same map. |
| `trials_per_name` | 800 | More trials take longer and usually fit more names. With 0 there's no annealing. |
| `frame` | none | The edges of the page, which no name crosses. |
| `reserved` | none | Rectangles that no name overlaps, such as a legend. A town whose center is strictly inside one is left off. |

Coordinates go from -1,000,000,000 to 1,000,000,000, a label's sides from 1 to 1,000,000, and a radius or a river's half width from 0 to 1,000,000. For anything else, or a river with no points, `place` fails with an `InvalidFeature` that says which feature is wrong and why.

### Limits
- A name can still be lost where several others would have to move, so more trials don't always fit more.
- A river is tried only on its longest part in view, even if that's reserved, and sliding can fail.
- An inverted area, whose right is less than its left or whose bottom is less than its top, reserves nothing.
- Tens of thousands of areas, or a few huge names, slow a large map.

## Revising a map
Give each name its position back, make your corrections, and place the map again. Continuing from above, with `Rect` imported too:

```stet
var revised = features.list()
for label in layout.labels { revised[label.feature].given = :kept(label.position.placement()) }
revised[0].given = :pinned(:box(Rect { left: 47, top: 53, right: 97, bottom: 65 }))

legend = Rect { left: 200, top: 0, right: 300, bottom: 40 }
second = place(revised, Options { reserved: [legend] })
for unused in second.unused { Console.print("check {names[unused.feature]}: {unused.reason}") }
```

A town's position is a `:box`, and a river's is a `:spine`. A **kept** name stays unless a pin, a more important name or an earlier kept equal needs the room. A **pinned** one only yields to another pin. Give a pin back as a pin, since a town's may lie farther out than a kept name may. `unused` lists each given position that wasn't used, with the first reason that applies:
- **`:unfit`:** it has the wrong kind, size, reading direction or distance from its feature. A town's name may lie a sixth of its height beyond the radius, rounded up, or twice its height if it's pinned. A spine needs 1 to 16 pieces, which total from one to three times the name's width.
- **`:out_of_bounds`:** it crosses the frame or overlaps an area, or its feature is hidden or outside the frame.
- **`:displaced`:** another name has the room.

Two equally important names are *rivals* if both are pinned or both are kept, and their usable positions overlap. The earlier in your list comes first, which is how you pick the winner, so swapping them can change the map. The positions from one layout never overlap each other.

## The demo
This labels a made-up country of 400 names with seed 1, and logs those that were left off.

    stet build demo/main.stet -o tmp/demo
    tmp/demo 400 1 > tmp/map.svg

## How it works
A layout's score adds up a penalty for each position's looks, a price for each name that's left off, and a cost for each collision, which grows with its area. Annealing lowers that score, in sweeps that give each name eight trial moves. Settling (src/settling.stet) then removes any overlap that's left, and lets more important names push out less important ones. A name that's still left off may then have another step aside (src/usher.stet). Last, an audit checks the layout (src/audit.stet). Names are visited, and equals are settled, in an order that goes by the features themselves (src/tour.stet).

A river's name is laid along a stretch of its course, and then measured exactly against all of it (src/water.stet). A position that's too near or too far is moved to the bank (src/sketches.stet).

In a revision, pins and kept names take their positions first, and the search places the rest clear of them. Those that it leaves off may then push in by importance, and steps come after that (src/revising.stet).

There are two searches, which make exactly the same choices:
- **Most maps** list each name's neighbors once (src/neighbors.stet). Vector instructions then measure a neighbor's box against sixteen boxes at once, which scores all of a town's positions (src/visits.stet). Up to four cores each sweep a part of the map, and redo the few visits that guessed wrong about another part (src/relay.stet).
- **The rest** try one move at a time on one core (src/annealing.stet), and a grid measures it against eight neighboring boxes at once (src/grid.stet). Those are maps of under four names, maps where names average more than 256 neighbors or a district's more than 1,024, and maps whose overlaps could outgrow 32 bits, as when ordinary labels are over about 10,000 units wide.

## Speed
These are from a shared Xeon with four cores, where times vary by a third. The number of cores never changes a layout, and `STET_CORES` limits how many are used.

| Load | Four cores | One core | Memory |
|-|-|-|-|
| 5,000 names and four million trials (bench/main.stet) | 0.03 s | 0.05 s | 8 MB |
| Twenty sheets of 5,000 names and a wall map of 50,000 (bench/atlas.stet) | 0.8 s | 1.9 s | 41 MB |
| The demo's 1,000,000 names, with its picture's memory | 5.4 s | | 1 GB |

The first map leaves off 356 names, against 492 with no annealing. On the grid, 5,000 names take about 0.2 s.

A revision with a hundred areas takes about two thirds as long as a fresh map if every name is kept, and about as long if few are (bench/revisions.stet).

The time grows with the square of the number of dots or rivers that nearly coincide, but not exactly. 25,000 large dots on almost one spot take about 10 s, and 1,000 rivers on almost one course take 5 s. A river that runs back and forth over itself 200,000 times can take from 2 s to 20 s.

## What's proved, and what's tested
### Proved of every layout that `place` returns
src/rules.stet and src/given_rules.stet spell these out.

Room
- No box of one label overlaps a box of another.
- No label's box crosses the frame or overlaps an area, even if it slid or is pinned. A town whose center is strictly inside an area has no label.
- A town's name has a box of just the size that it asked for, clear of its dot. Along each axis, the gap to the dot is at most a sixth of the name's height, rounded up, or twice its height for a pin that holds.
- A river's name has a spine at least as long as the name is wide, and boxes that reach at least half its height beyond that spine. That neither is much larger than that, and that a proposed spine reads the right way, is only tested.
- That spine is beside its river. No point of it is nearer to the course, in view or not, than the half width, plus half the name's height, less 1. Its nearest point is within the half width, plus twice the height, plus 2.

Names that are left off
- Each feature is either placed once or reported once as left off. Nothing else is in either list, and both are in the order of the features.
- A name is left off only if its town is inside an area, or if every position proposed for it is blocked: by an area, by a pin that holds, or by a name that's at least as important.
- A town whose center is in the frame, or on a map with no frame, is offered each of its sixteen positions that fits.

That doesn't make the set of names the best one. That a name steps aside is only tested, and where several would have to move, **a name can be left off when it would have fit without the less important ones**.

The proof also counts only the positions that were proposed. Where those lie, or slide to, is only tested. With a frame, a river may be offered no position at all. With no frame, every call checks that each river has one, and would panic if it hadn't.

Given positions
- A given position is *usable* only if it's fit and in bounds, as "Revising a map" describes.
- A usable pin holds, unless it overlaps a pin that holds and is more important, or is equally important and earlier in the list.
- A kept name stays in its usable position, unless that's overlapped by a pin that holds, a more important name, or an earlier equal that's in its own kept position.
- `unused` lists just the features whose given positions weren't used, once each and in order.
- A town's box is refused only when it should be, and with the right reason.

For a river, it's only tested that a good spine is accepted, that a refused one gets the right reason, and that a spine is refused if its river is out of view. So the rules on pins and kept names are proved for a river only once its spine has been accepted.

**These rules are proved of the result, and not of the search.** An audit checks on every call that the search kept names apart and respected importance, areas and given positions, and it's proved to miss no breach. If it ever finds one, a repair that's proved to keep the rules above places the names again (src/repair.stet). The repair's time grows with the square of the number of names. That it's never needed, and that it leaves each name where it was if it can, is only tested. It makes no steps and ignores looks, so it may leave a name in a river.

### Proved of refusals
`place` fails exactly when a feature is out of range, and it then names such a feature. That it names the first one, with the right flaw, is only tested.

### Proved of the scores
- The lists of neighbors are used only if no score can overflow the vector's 32-bit numbers, wherever the names are put (src/headroom.stet).
- With those lists, the vector code gives each position exactly the score that adding up one box at a time does, if what it's handed is right (src/scoring.stet, against src/scores.stet).
- The grid's vector code adds up exactly the overlaps in the cells that it's handed, as long as the totals fit 64 bits.

It's only tested that they're handed the right things: that no neighbor is missed or counted twice, that each is where the search last put it, and that each town's running total of overlap with rivers' names is right.

### Only tested
- Both searches end in the very layout of a plain version, which tries one move at a time (src/plain*.tests). It has its own code for the positions, a river's course and the frame, and shares a few operations on points and boxes. On small maps it checks one box at a time, and on large ones it uses the grid. Drawn maps have up to 900 names, and fixed ones lie on both sides of each size where the work is divided, up to 4,097.
- The penalties, the rivers' tallies and the draft before settling are compared too.
- A map that's given back stays as it is, and a name covers another's kept position only if it must. Maps with given positions are held to a plain version of the rules, and not of the search.
- No name is left off that would fit if one other stepped aside. The tests try every pair of positions.
- No name is in another's river while it has a free, dry position that's clear of dots. The tests measure that in floats, beside rivers that are wide, bent, crossed or finely traced.
- No name has a better-looking position free, but as NOTES.md allows in a revision, and a name whose feature is outside the frame is left off.
- Builds with real vector instructions, on one core or several, give the layouts that were recorded from the plain search (test/).
- A position that's laid beside its river and inside the frame is proposed just where it is. All of a name stays close to a straight river, but for a tiny one's slant.
- Rows, columns and piles of towns, long, repeated or finely traced rivers, and a few huge labels take at most six times as long as an ordinary map, on the grid if they may need it. The gate times six such maps, and slow/all_odd_times.sh times every mix of all but the traced rivers.
- A revision with a hundred areas takes at most twice as long as a fresh map. The gate times sheets of 5,000 and 50,000 names.
- Reordering the list changes no feature's position or report, if rivals keep their order. That's tested on fresh, revised and repaired maps, and on a sheet of 5,000 with one core and four. It's only proved that the key that sorts the features on one spot tells any two different ones apart.
- A seed repeats its map. The compiler does check that `place` uses no clock or other outside input.
- `place` ends, and doesn't panic on valid features. The proofs above are about calls that return. Over 500 guards aren't proved, mostly on indexes and arithmetic, and one that failed would panic.
