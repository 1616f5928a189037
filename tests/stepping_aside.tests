import labelplacer { Feature, Label, Options, Position, Rect, place }
import /src/maps { random_map, rect, with_givens }
import /src/plain_rules { expect_rules, expect_settled }
import ./samples { each_search, kept, level_spine, only, pinned, river, spine_of, town }

const strip = rect(0, 0, 150, 30)

fn cities_and_hamlets() -> List<Feature> {
  [town(110, 15, 2_000_000), town(135, 25, 1_000_000), town(140, 15, 2), town(45, 20, 1)]
}

fn label(feature: Size, box: Rect) -> Label {
  Label { feature, position: Position { boxes: [box] } }
}

test "a city steps aside for another, at the cost of two hamlets" {
  layout = place(cities_and_hamlets(), each_search(strip))
  expect layout.labels == [label(0, rect(57, 0, 107, 12)), label(1, rect(81, 16, 131, 28))]
  expect layout.left_off == [2, 3]
}

test "a name never steps aside out of its given position" {
  var features = cities_and_hamlets()
  box = rect(57, 18, 107, 30)
  features[0].given = each(kept(box), pinned(box))
  layout = place(features, each_search(strip))
  expect layout.labels[0] == label(0, box) and layout.left_off.has(1) and layout.unused.is_empty()
}

test "a displaced name may step onto part of its own kept position" {
  features = [town(20, 10, given: kept(rect(24, 4, 74, 16))), town(80, 10, 9), town(100, 30, 9)]
  layout = place(features, each_search(rect(0, 0, 100, 40)))
  expect layout.labels == [
    label(0, rect(23, 13, 73, 25)),
    label(1, rect(26, 1, 76, 13)),
    label(2, rect(46, 27, 96, 39)),
  ]

  expect layout.unused == only(0, :displaced)
}

test "a river's name takes the other bank to let a town's in" {
  features = [river([(0, 100), (400, 100)], importance: 9), town(190, 82)]
  layout = place(features, each_search(rect(147, 80, 239, 120)))
  expect layout.left_off.is_empty() and spine_of(layout, 0) == level_spine(153, 108)
  box = layout.labels[1].position.boxes[0]
  expect box.top == 86 and box.bottom == 98
}

test "no name is left off that would fit if one other stepped aside" (
  seed: Int,
  side: u8,
  trials: u8,
) {
  fresh = random_map(seed, count: 16, side: 40 + Int(side) / 2)
  features = each(fresh, with_givens(fresh[..4], seed) + fresh[4..])
  frame = rect(0, 0, 80 + Int(side), 120)
  layout = place(features, Options { seed, trials_per_name: trials % 32, frame })
  expect_rules(features, layout, frame)
  expect_settled(features, layout, frame)
}
