import labelplacer { Feature, place }
import /src/measures { distance_to_box }
import ./samples { each_search, river, town }

const traced: List<(Int, Int)> = List.filled_by(401, x => (Int(x), x / 2))

fn expect_town_on_the_bank(points: [(Int, Int)], x: Int, y: Int) {
  features = [river(points, half_width: 30), town(x, y)]
  :river(water) = features[0].shape else panic("the feature is a river")
  layout = place(features, each_search())
  expect layout.left_off.is_empty()
  expect distance_to_box(water.course, layout.labels[1].position.boxes[0]) >= 28.0
}

test "a town's name keeps out of a wide river, however finely that's traced" {
  expect_town_on_the_bank(each(traced, [(0, 0), (400, 200)].list()), 100, 87)
}

test "and out of a sharp bend" {
  expect_town_on_the_bank([(112, 166), (0, 0), (132, -150)], -24, -24)
}
