import random
import ./plain { PlainBoard }

fn box_at(left: Int, top: Int, width: Int, height: Int) -> Rect {
  Rect { left, top, right: left + width, bottom: top + height }
}

test "a footprint is measured against the shown boxes of other names" {
  boxes = [box_at(0, 0, 10, 10), box_at(7, 8, 10, 10), box_at(10, 0, 5, 5), box_at(1, 1, 10, 10)]
  var grid = Grid.new([
    Footprint { name: 0, worth: 500, boxes: boxes[0..1] },
    Footprint { name: 1, worth: 300, boxes: boxes[1..2] },
    Footprint { name: 2, worth: 900, boxes: boxes[2..3] },
    Footprint { name: 0, worth: 500, boxes: boxes[3..4] },
  ])

  expect grid.overlap(0) == Overlap {}
  for footprint in 0..3 { grid.show(footprint) }
  expect grid.overlap(0) == Overlap { area: 3 * 2, stakes: 300 } and grid.blockers(0) == [1]
  expect grid.overlap(3) == Overlap { area: 4 * 3 + 1 * 4, stakes: 300 + 500 }
  expect grid.blockers(3) == [1, 2]

  grid.hide(1)
  expect grid.overlap(0) == Overlap {} and grid.blockers(0).is_empty()
}

test "a pair that meets in many cells counts once" {
  large = [box_at(-500, -500, 1000, 1000)]
  specks = List.filled_by(2000, i => box_at(i - 500, i - 500, 1, 1))
  var grid = Grid.new([
    Footprint { name: 0, worth: 7, boxes: large },
    Footprint { name: 1, worth: 9, boxes: large },
    Footprint { name: 2, worth: 1, boxes: specks },
  ])

  grid.show(0)
  expect grid.entries_of(1).size > 100
  expect grid.overlap(1) == Overlap { area: 1_000_000, stakes: 7 }
}

// Shows and hides random footprints on both boards, and compares their answers after each change.
// Boxes are up to `size` wide, and lie within `spread` of one of the corners. Each of the `giants`
// is added to a footprint.
fn compare_with_plain(seed: Int, size: Int, spread: Int, corners: [Int], giants: [Rect] = []) {
  var rng = random.new(seed)
  var shapes = List.filled_by(60, _ => List.filled_by(rng.between(1, 3), _ => {
    left = corners[rng.below(corners.size)] + rng.between(-spread, spread)
    top = corners[rng.below(corners.size)] + rng.between(-spread, spread)
    box_at(left, top, rng.between(1, size), rng.between(1, size))
  }))

  for index, giant in giants { shapes[7 * index % shapes.size].push(giant) }

  var footprints = List<Footprint>()
  for index, boxes in shapes {
    footprints.push(Footprint { name: index / 2, worth: u16(rng.below(65_536)), boxes })
  }

  var grid = Grid.new(footprints), model = PlainBoard.new(footprints)
  var is_shown = List.filled(footprints.size, false)
  for _ in 0..150 {
    changed = rng.below(footprints.size)
    if is_shown[changed] {
      grid.hide(changed)
      model.hide(changed)
    } else {
      grid.show(changed)
      model.show(changed)
    }

    is_shown[changed] = not is_shown[changed]
    asked = rng.below(footprints.size)
    expect grid.overlap(asked) == model.overlap(asked)
    expect grid.blockers(asked) == model.blockers(asked)
  }
}

test "tiny boxes, which often just touch, score as in the plain version" (seed: Int) {
  compare_with_plain(seed, size: 3, spread: 6, corners: [0])
}

test "a pile that fills many blocks scores as in the plain version" (seed: Int) {
  compare_with_plain(seed, size: 100, spread: 30, corners: [0])
}

test "the largest boxes at the far corners score as in the plain version" (seed: Int) {
  compare_with_plain(seed, size: 2_000_000, spread: 1_000_000, corners: [
    -1_005_000_000, 1_005_000_000,
  ])
}

type Reach = Int where 1 <= it <= 1_000_000

test "giants among small boxes score as in the plain version" (
  seed: Int,
  reaches: [(Reach, Reach, Reach, Reach); 4],
) {
  giants =
    reaches.map(((left, up, right, down)) => Rect { left: -left, top: -up, right, bottom: down })
  compare_with_plain(seed, size: 20, spread: 100, corners: [0], giants: giants)
}
