import labelplacer { Feature, Given, Layout, Options, Point, place }
import /bench/given_back { given_back }
import /src/maps { random_areas, random_map, rect, river_along, side_for, with_givens }
import ./samples {
  box_of, each_search, kept, only, pinned, river, spine_of, tight, town, upper_right,
}

test "a name stays in its given position, whether or not that would be proposed" {
  given =
    each(kept(rect(47, 53, 97, 65)), kept(rect(104, 40, 154, 52)), pinned(rect(126, 44, 176, 56)))
  layout = place([town(given: given)])
  expect box_of(layout, 0) is some(box) and (given == kept(box) or given == pinned(box))
  expect layout.unused.is_empty()
}

test "a town's name whose given position is unfit is placed as usual, and reported" {
  (low, high) = (Int.min_value(), Int.max_value())
  given = each(
    kept(rect(126, 44, 176, 56)),
    pinned(rect(127, 44, 177, 56)),
    pinned(rect(102, 44, 152, 56)),
    pinned(rect(103, 35, 152, 47)),
    pinned(rect(low, low, high, high)),
    Given.pinned(:spine([Point { x: 103, y: 41 }, Point { x: 153, y: 41 }])),
  )

  layout = place([town(given: given)], each(Options {}, Options { frame: tight }))
  expect box_of(layout, 0) == upper_right and layout.unused == only(0, :unfit)
}

test "a pin yields to no name" {
  layout = place([town(given: pinned()), town(importance: 9)], Options { frame: tight })
  expect box_of(layout, 0) == upper_right and layout.left_off == [1] and layout.unused.is_empty()
}

test "a kept name yields to a more important one that has nowhere else to go" {
  layout = place([town(given: kept()), town(importance: 9)], Options { frame: tight })
  expect box_of(layout, 1) == upper_right and layout.left_off == [0]
  expect layout.unused == only(0, :displaced)
}

test "a kept name doesn't yield to an equal, wherever that is in the list" {
  (features, other) = each(([town(given: kept()), town()], 1), ([town(), town(given: kept())], 0))
  layout = place(features, Options { frame: tight })
  expect layout.left_off == [other] and layout.unused.is_empty()
}

test "a more important name goes around a kept one if it can" {
  layout = place([town(given: kept()), town(importance: 9)])
  expect box_of(layout, 0) == upper_right
    and layout.left_off.is_empty()
    and layout.unused.is_empty()
}

test "a position that's given twice goes to a pin, then by importance, then by the list" {
  (features, winner) = each(
    ([town(given: kept()), town(importance: 9, given: kept())], 1),
    ([town(given: pinned()), town(importance: 9, given: pinned())], 1),
    ([town(given: kept()), town(given: kept())], 0),
    ([town(given: pinned()), town(given: pinned())], 0),
    ([town(given: pinned()), town(importance: 9, given: kept())], 0),
  )

  layout = place(features)
  expect box_of(layout, winner) == upper_right and layout.left_off.is_empty()
  expect layout.unused == only(1 - winner, :displaced)
}

test "a pin that doesn't hold keeps nobody away" {
  features = [
    town(),
    town(100, 20, given: pinned(rect(103, 30, 153, 42))),
    town(100, 20, importance: 9, given: pinned(rect(103, 23, 153, 35))),
  ]

  layout = place(features, each_search())
  expect box_of(layout, 0) == upper_right and box_of(layout, 1) == rect(103, 5, 153, 17)
  expect box_of(layout, 2) == rect(103, 23, 153, 35) and layout.unused == only(1, :displaced)
}

test "an inverted frame has nothing in view, not even a pin" {
  features = [town(given: pinned()), river([(0, 50), (200, 50)])]
  layout = place(features, each_search(rect(0, 100, 200, 0)))
  expect layout.left_off == [0, 1] and layout.unused == only(0, :out_of_bounds)
}

test "a pin holds beside an area, and under an empty one" {
  area = each(rect(153, 0, 200, 100), rect(120, 0, 120, 100))
  layout = place([town(given: pinned())], Options { reserved: [area] })
  expect box_of(layout, 0) == upper_right and layout.unused.is_empty()
}

test "a pin in an area is out of bounds" {
  (left, expected) = each((100, some(rect(47, 35, 97, 47))), (99, none))
  layout = place([town(given: pinned())], Options { reserved: [rect(left, 0, 200, 100)] })
  expect box_of(layout, 0) == expected and layout.unused == only(0, :out_of_bounds)
  expect layout.left_off.has(0) == (expected is none)
}

fn river_kept_on(xs: [Int], y: Int) -> Layout {
  given: Given = :kept(:spine(xs.map(x => Point { x, y })))
  place([Feature { ..river_along([(0, 100), (400, 100)]), given }])
}

test "a river's name stays on a spine of unequal pieces" {
  layout = river_kept_on([10, 40, 90], y: 108)
  expect layout.labels[0].position.spine == [10, 40, 90].map(x => Point { x, y: 108 })
  expect layout.labels[0].position.boxes == [rect(4, 102, 46, 114), rect(34, 102, 96, 114)]
  expect layout.unused.is_empty()
}

test "a given spine's direction goes by its two ends" {
  spine = [100, 141, 101].list().map(x => Point { x, y: 90 })
  feature = Feature { ..river([(0, 100), (400, 100)]), given: :pinned(:spine(spine)) }
  layout = place([feature], each_search())
  expect spine_of(layout, 0) == spine and layout.unused.is_empty()
}

test "a spine that's backward, in the water or too short is unfit" {
  (xs, y) = each(([90, 40, 10], 108), ([10, 40, 90], 104), ([10, 40, 89], 108))
  layout = river_kept_on(xs, y)
  expect layout.labels[0].position.spine == List.filled_by(6, i => Point { x: 153 + 16 * i, y: 92 })
  expect layout.unused == only(0, :unfit)
}

test "a revised map that's given back stays as it is, with any seed" (
  seed: Int,
  next_seed: Int,
  crowding: u8,
  has_frame: Bool,
) {
  side = side_for(40, crowding)
  frame = if has_frame { rect(-9, -9, side + 30, side) } else { none }
  options = Options { seed, trials_per_name: 8, frame, reserved: random_areas(seed, side) }
  features = with_givens(random_map(seed, count: 40, side), seed)
  first = place(features, options)
  second = place(given_back(features, first), Options { ..options, seed: next_seed })
  expect second.labels == first.labels and second.left_off == first.left_off
  expect second.unused == first.unused.filter(entry => first.left_off.has(entry.feature))
}
