import labelplacer { Feature, Options, Rect, place }
import /src/maps { random_areas, random_map, rect, river_along, side_for, town_at }
import /src/plain_rules { expect_settled, expect_rules }
import /src/plain_search { plain_place }
import ./samples { box_of, each_search, river, town, upper_right }

test "a name may touch an area, and an empty or inverted one reserves nothing" {
  area = each(rect(143, 0, 200, 100), rect(120, 0, 120, 100), rect(200, 100, 0, 0))
  expect place([town_at(100, 50)], Options { reserved: [area] }) == place([town_at(100, 50)])
}

test "a town is hidden only if its center is strictly inside an area" {
  layout = place([town_at(100, 50)], Options { reserved: [rect(100, 0, 200, 100)] })
  expect layout.labels[0].position.boxes == [rect(57, 35, 97, 47)]

  area = each(rect(99, 0, 200, 100), rect(99, 49, 101, 51))
  expect place([town_at(100, 50)], Options { reserved: [area] }).left_off == [0]
}

test "a hidden town's dot is still avoided" {
  options = each_search(reserved: [rect(127, 29, 129, 31)])
  layout = place([town(), town(128, 30, radius: 8)], options)
  expect layout.left_off == [1] and box_of(layout, 0) == rect(104, 41, 154, 53)
  expect box_of(place([town()], options), 0) == upper_right
}

test "a river's name takes the bank that isn't reserved, or is left off" {
  features = [river_along([(0, 100), (400, 100)])]
  layout = place(features, Options { reserved: [rect(0, 0, 400, 100)] })
  expect layout.labels[0].position.spine is some(spine) and spine.all(joint => joint.y == 108)
  expect place(features, Options { reserved: [rect(0, 0, 400, 200)] }).left_off == [0]
}

test "a river is tried only on its longest part in view, even if that's reserved" {
  features = [river([(0, 5), (1000, 5), (1100, 5), (1100, 300), (300, 300)])]
  options = each_search(rect(0, 0, 1000, 600), reserved: [rect(0, 0, 1000, 60)])
  expect place(features, options).left_off == [0]
}

test "an area may have any numbers" (reserved: List<Rect>) {
  features = random_map(seed: 1, count: 8, side: 100)
  expect_rules(features, place(features, Options { reserved }), none, reserved)

  (low, high) = (Int.min_value(), Int.max_value())
  expect place(features, Options { reserved: [rect(low, low, high, high)] }).labels.is_empty()
}

test "the rules hold around areas" (seed: Int, crowding: u8, has_frame: Bool) {
  side = side_for(30, crowding)
  (features, reserved) = (random_map(seed, count: 30, side), random_areas(seed, side))
  frame = if has_frame { rect(9, 9, side, side) } else { none }
  layout = place(features, Options { seed, trials_per_name: 24, frame, reserved })
  expect_rules(features, layout, frame, reserved)
  expect_settled(features, layout, frame, reserved)
  expect layout == plain_place(features, seed, 24, frame, reserved)
}

test "a map with more areas than are listed for a name gets the plain search's layout" {
  features = random_map(seed: 1, count: 30, side: 150)
  reserved = List.filled_by(600, i => rect(60 + i % 25, 60 + i / 25, 61 + i % 25, 61 + i / 25))
  layout = place(features, Options { trials_per_name: 24, reserved })
  expect layout == plain_place(features, 0, 24, none, reserved)
}
