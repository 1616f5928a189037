# labelplacer

This Stet package decides where the names of towns and rivers go on a map, so that no name is printed over another. You tell it where each feature is, how large its name is and how much that name matters. It gives you a position for each name, and a list of the names that it had no room for. You measure the text and draw it yourself, since the package only sees boxes.

## An example
Add the package to your project with `stet add PATH/TO/THIS/FOLDER local/labelplacer`. This program places a small map, and then revises it. Save it as src/main.stet, and run it with `stet run src/main.stet`.

```stet
import local/labelplacer { Feature, Layout, Options, Point, Rect, River, Town, place }

const names: List<Text> = ["Ashford", "Elmley", "River Wend"]

fn main() {
  ashford = Town { center: Point { x: 100, y: 50 }, radius: 2 }
  elmley = Town { center: Point { x: 220, y: 30 }, radius: 2 }
  wend = River { course: [Point { x: 0, y: 90 }, Point { x: 240, y: 100 }], half_width: 1 }
  var features: List<Feature> = [
    Feature { shape: :town(ashford), width: 50, height: 12, importance: 9 },
    Feature { shape: :town(elmley), width: 42, height: 12, importance: 2 },
    Feature { shape: :river(wend), width: 54, height: 12, importance: 5 },
  ]

  first = place(features, Options { seed: 7 })
  show("First edition", first)

  // Keep every name where it is, but pin Ashford's below its dot, and make room for a legend.
  for label in first.labels {
    features[label.feature].given = :kept(label.position.placement())
  }

  features[0].given = :pinned(:box(Rect { left: 47, top: 53, right: 97, bottom: 65 }))
  legend = Rect { left: 200, top: 0, right: 300, bottom: 40 }
  show("Second edition", place(features, Options { seed: 7, reserved: [legend] }))
}

fn show(title: Str, layout: Layout) {
  Console.print(title)
  for label in layout.labels {
    name = names[label.feature]
    match label.position.spine {
      some(spine) => {
        points = spine.map(point => "({point.x}, {point.y})").join(" ")
        Console.print("  {name} runs along {points}")
      }
      none => Console.print("  {name} fills {label.position.boxes[0]}")
    }
  }

  for feature in layout.left_off { Console.print("  {names[feature]} is left off") }
  for entry in layout.unused {
    Console.print("  {names[entry.feature]} lost its given position: {entry.reason}")
  }
}
```

It prints this:

```text
First edition
  Ashford fills Rect { left: 103, top: 35, right: 153, bottom: 47 }
  Elmley fills Rect { left: 223, top: 15, right: 265, bottom: 27 }
  River Wend runs along (110, 85) (128, 85) (146, 86) (164, 87)
Second edition
  Ashford fills Rect { left: 47, top: 53, right: 97, bottom: 65 }
  River Wend runs along (110, 85) (128, 85) (146, 86) (164, 87)
  Elmley is left off
  Elmley lost its given position: out_of_bounds
```

In the second edition, Ashford's name is where it was pinned and the river's has stayed put. The legend covers Elmley, so its name is left off, and the layout says why its old position wasn't used.

For a larger picture, the demo draws a made-up country of 400 names with seed 1. Run it in this folder:

    stet build demo/main.stet -o tmp/demo
    tmp/demo 400 1 > tmp/map.svg

## Placing a map
Call `place` with a list of features. All numbers are whole, in any unit that you like, and y grows downward. The `Layout` that you get back refers to each feature by its index in your list, and its own lists are in that order. `labels` has the names that were placed, and `left_off` has the rest.

- **A town's name** gets one box of the size that you gave, in one of sixteen positions around the dot. Above and to the right is preferred.
- **A river's name** gets a *spine*, which is a line for the middle of the letters to follow, as SVG's `textPath` does. A chain of upright boxes holds the room around it. The name is always beside its own river and never in it. Level, gently curving stretches near the river's middle are preferred, and at the edge of the page a name may slide in to fit.
- **The more important name wins** where there isn't room for both. Importance is any Int, and only its order matters. Before a name is left off, the package tries having the one in its way step aside.
- **Names avoid other dots and rivers** where they can. Two names may touch, so include any white space that you want in their sizes.
- **The order of your list doesn't change the map,** though features that are alike in every respect may trade results. The one exception is under "Revising a map".

| Option | Default | What it does |
|-|-|-|
| `seed` | 0 | The same features, options and seed always give the same map. |
| `trials_per_name` | 800 | This is how many moves the search tries. More take longer, and usually fit more names. |
| `frame` | none | These are the edges of the page, which no name crosses. A feature that's outside them is left off. |
| `reserved` | none | No name overlaps these areas, such as a legend. A town whose center is strictly inside one is *hidden*, and is left off. |

NOTES.md has the exact rules.

## Revising a map
When a map changes, you won't want the names that you've proofread to move. So set each feature's `given` to its old position, make your corrections, and call `place` again, as the example does. A town's position is a `:box`, and a river's is a `:spine`. There are two ways to give one:
- A **kept** name stays where it is, unless a pin, a more important name or an equally important kept name that's earlier in your list needs the room.
- A **pinned** name only yields to another pin. Give a pin back as a pin, since a town's pinned name may lie farther from its dot than a kept one may.

If a given position isn't used, the name is placed like any other or left off. The layout's `unused` list then has it, with the first of these reasons that applies:
- **`:unfit`** means that it has the wrong kind, size, reading direction or distance from its feature. A town's name may lie a sixth of its height beyond the radius, rounded up, or twice its height if it's pinned. A spine needs 1 to 16 pieces, which total from one to three times the name's width.
- **`:out_of_bounds`** means that it crosses the frame or overlaps an area, or that its feature is hidden or outside the frame.
- **`:displaced`** means that another name has the room.

A position that's neither unfit nor out of bounds is *usable*. Two equally important names are *rivals* if both are pinned or both are kept, and their usable positions overlap. The earlier one in your list comes first, which is how you pick the winner, so swapping them can change the map. The positions from one layout never overlap each other.

## Limits
**Numbers have a range.** Coordinates go from -1,000,000,000 to 1,000,000,000. A name's width and height go from 1 to 1,000,000, and a dot's radius or a river's half width from 0 to 1,000,000. A river needs at least one point. Otherwise `place` fails with an `InvalidFeature`, which names the first feature that's wrong. If that has several flaws, you're told the first of `:label_size`, `:empty_course`, `:symbol_size` and `:coordinate`.

**A name can be left off though there was room.**
- Only one name at a time steps aside. Where several would have to move, a name can be lost that would have fit without the less important ones. For the same reason, more trials don't always fit more names.
- A river is tried only on its longest part in view, even if that part is reserved. Its name can also fail to slide into the frame.

**Some slips aren't refused.** A rectangle is inverted if its right is less than its left, or its bottom is less than its top. An inverted area reserves nothing, and an inverted frame has nothing in view. A spine that you give may fold back over its own letters.

**Some maps are slow.**
- Tens of thousands of areas, or a few huge names, slow a large map.
- The time grows with the square of the number of dots or rivers that nearly coincide, but not exactly. 25,000 large dots on almost one spot take about 10 s, and 1,000 rivers on almost one course take 5 s.
- A river that runs back and forth over itself 200,000 times can take from 2 s to 20 s.

**Another package can't print a `Layout` or a `Feature` whole,** so `"{layout}"` won't compile in your program. The same goes for a `Label`, a `Position` and a `River`. Print their parts, as the example does.

## Speed
These times are from a shared Xeon with four cores, where they vary by a third. The number of cores never changes a layout, and `STET_CORES` limits how many are used.

| Load | Four cores | One core | Memory |
|-|-|-|-|
| 5,000 names and four million trials (bench/main.stet) | 0.03 s | 0.05 s | 8 MB |
| Twenty sheets of 5,000 names and a wall map of 50,000 (bench/atlas.stet) | 0.8 s | 1.9 s | 41 MB |
| The demo's 1,000,000 names, with its picture's memory | 5.4 s | | 1 GB |

The first map leaves off 356 names, against 492 with no trials. A very crowded map, or one whose ordinary names are over about 10,000 units wide, needs a slower search, which takes about 0.2 s for 5,000 names. A revision with a hundred areas takes about two thirds as long as a fresh map if every name is kept, and about as long if few are.

## What's proved
Stet's prover shows that these hold for every layout that `place` returns. They're spelled out in src/rules.stet and src/given_rules.stet.

**Every name has its own room.**
- No name overlaps another, crosses the frame or overlaps an area, even if it slid or is pinned. A hidden town has no name.
- A town's name has a box of just the size that you asked for, clear of its dot. Along each axis, the gap is at most a sixth of the name's height, rounded up, or twice its height if it's in its pinned position.
- A river's name has a spine that's at least as long as the name is wide, and boxes that reach at least half the name's height beyond it.
- That spine is beside its river. No point of it is nearer to the course than the half width, plus half the name's height, less 1. Its nearest point is within the half width, plus twice the height, plus 2.

**No name goes missing silently.**
- Each feature is either placed once or listed once as left off, and both lists are in your order.
- A name is left off only if its town is hidden, or if every position that was proposed for it is blocked by an area, a pin or a name that's at least as important.
- A town that's in view is offered each of its sixteen positions that fits the frame. A river may be offered none if there's a frame. Without one, every call checks that it has a position, and would panic if it hadn't.

**Given positions are respected.**
- A position is taken as usable only if it's fit and in bounds. A town's is refused only when it should be, and for the right reason.
- A usable pin holds, unless it overlaps a pin that holds and is more important, or is equally important and earlier in your list.
- A kept name stays in its usable position, unless that's overlapped by a pin that holds, a more important name, or an earlier equal that's in its own kept position.
- `unused` lists just the features whose given positions weren't used, once each and in order.

It's also proved that `place` fails exactly when a feature is out of range, and that it then names such a feature.

The search itself isn't proved. Instead, every call audits the layout that the search found, and the audit is proved to miss no breach of these rules. If it ever finds one, a slow repair that's proved to keep them places the names again. A repaired map may look worse, and lose more names.

The vector code that scores positions is proved to get exactly what adding up one box at a time gets, provided that it's handed the right neighbors. The faster search is proved to run only where its 32-bit numbers can't overflow. The slower one's totals are exact as long as they fit 64 bits.

## What's only tested
**The quality of a map is tested.** Nothing says that it's the best one possible.
- No name is left off that would fit if one other stepped aside.
- No name is in another's river while it has a free, dry position that's clear of dots. No name has a better-looking position free. In a revision, both may yield to a given position.
- A river's positions lie where they should, read the right way, slide when they should, and take little more room than they need.
- A feature that's outside the frame is left off.

**Parts of revising and refusing are tested.**
- A map that's given back stays as it is, and a name covers another's kept position only if it must.
- A good spine is accepted, a bad one is refused for the right reason, and one whose river is out of view is refused. So for a river, the proofs about pins and kept names only begin once its spine has been accepted.
- A refusal names the first feature that's wrong, and the right flaw.

**That a map is repeatable is tested.** The same seed gives the same map, on any number of cores, and in any order of the list that leaves rivals in theirs. The compiler does check that `place` uses no clock or other outside input.

**The search is tested against a plain version** (src/plain*.tests), which tries one move at a time and has its own code for nearly everything. On maps of up to 4,097 names, the two must give the very same layout. That's the check that the vector code is handed the right neighbors. Maps with given positions are held to a plain version of the rules instead. The tests also check that no repair is needed, and that a repair moves no name needlessly.

**Speed is tested.** Rows and piles of towns, long, repeated or finely traced rivers, and a few huge names take at most six times as long as an ordinary map does with the search that they may need. A revision with a hundred areas takes at most twice as long as a fresh map.

**That `place` ends, and doesn't panic, is tested.** The proofs are about calls that return. About 600 checks on indexes and arithmetic are made as it runs, and one that failed would panic.

## How it works
This section is for those who change the package.

1. **Positions are proposed** for each name, with a penalty for how each looks (src/roster.stet). A river's name is laid along a stretch of its course, and moved to the bank (src/rivers.stet). A position pays extra for a dot or a river under it (src/ink.stet).
2. **Simulated annealing improves the whole layout** (src/search.stet). Its score adds up the penalties, a price for each name that's left off, and a cost for each overlap. There are two searches, which make exactly the same choices. The faster lists each name's neighbors once, scores sixteen boxes at a time and uses up to four cores (src/relay.stet). The slower tries one move at a time on a grid, and suits any map (src/annealing.stet).
3. **Settling finishes it** (src/settling.stet). It removes any overlap that's left, lets more important names push out less important ones, and then has names step aside (src/usher.stet).
4. **The audit checks the result** (src/audit.stet), and calls for a repair if it has to (src/repair.stet).

In a revision, pins and kept names take their positions first, and the search places the rest clear of them. The whole map is then settled together (src/revising.stet).

`stet prove` checks the proofs, and `stet test --scripts` runs the tests, with the example above among them. slow/all_odd_times.sh times many more awkward maps.
