import labelplacer { Feature }
import /src/maps { river_along }
import /src/measures { distance_between }
import ./samples { level_spine, spine_alone }

fn distance_alone(feature: Feature) -> F64 {
  :river(river) = feature.shape else panic("the feature is a river")
  distance_between(spine_alone(feature) else panic("the name is left off"), river.course)
}

test "a name runs level above the middle of a level river" {
  expect spine_alone(river_along([(0, 0), (300, 0)], half_width: 1)) == level_spine(110, -9)
}

test "a winding river doesn't cross its own name" {
  points = [(60, 10), (60, 20), (10, 0), (50, 50)].list()
  expect 5.0 <= distance_alone(river_along(each(points, points.reversed()))) <= 26.0
}

test "a tiny name is on the bank of a wide river" {
  river = river_along([(0, 0), (each(300, 800), 300)], half_width: 200)
  expect 199.5 <= distance_alone(Feature { ..river, width: 8, height: 1 }) <= 204.0
}
