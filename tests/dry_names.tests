import labelplacer { Feature, Options, place }
import /src/maps { wet_map, with_givens }
import /src/measures { distance_to_box, distance_to_letters }
import /src/plain_rules { expect_settled, expect_rules }
import /src/plain_search { plain_place }
import ./samples { each_search, river, spine_of, town }

const traced: List<(Int, Int)> = List.filled_by(401, x => (Int(x), x / 2))

fn expect_town_on_the_bank(points: [(Int, Int)], x: Int, y: Int) {
  features = [river(points, half_width: 30), town(x, y)]
  :river(water) = features[0].shape else panic("the feature is a river")
  layout = place(features, each_search())
  expect layout.left_off.is_empty()
  expect distance_to_box(water.course, layout.labels[1].position.boxes[0]) >= 28.0
}

test "a town's name keeps out of a wide river, however finely that's traced" {
  expect_town_on_the_bank(each(traced, [(0, 0), (400, 200)].list()), 100, 87)
}

test "a town's name keeps out of a wide river's sharp bend" {
  expect_town_on_the_bank([(112, 166), (0, 0), (132, -150)], -24, -24)
}

fn expect_names_clear_of_the_crossing(rivers: [Feature]) {
  layout = place(rivers, each_search())
  for index, feature in rivers {
    :river(other) = rivers[1 - index].shape else panic("the feature is a river")
    expect distance_to_letters(other.course, spine_of(layout, index), feature.height) > 0.0
  }
}

test "a stream doesn't run through the name of a wide river that it crosses" {
  wide = river(traced, half_width: 50, importance: 5)
  expect_names_clear_of_the_crossing([wide, river([(120, 240), (300, -120)], half_width: 1)])
}

test "a hairline doesn't run through the small name of another that it crosses" {
  rivers = [river([(0, 0), (400, 400)], importance: 5), river([(100, 280), (280, 100)])]
  expect_names_clear_of_the_crossing(rivers.map(it => Feature { ..it, width: 42, height: 6 }))
}

test "no name is in another's river while it has a clean position free" (seed: Int, trials: u8) {
  set_time_limit(120s)
  (features, options) = (wet_map(seed), Options { seed, trials_per_name: trials % 20 })
  layout = place(features, options)
  expect_rules(features, layout)
  expect_settled(features, layout)
  expect layout == plain_place(features, seed, trials % 20)

  revised = with_givens(features, seed)
  expect_settled(revised, place(revised, options))
}
