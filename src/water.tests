import random
import ./maps { odd_river }
import ./plain_water

fn level_line(y: Int) -> List<Point> { [Point { x: 0, y }, Point { x: 80, y }] }

test "a name is beside its river from just the least distance to just the most" {
  river = River { course: level_line(0), half_width: 10 }
  (height, least, most) = each((12, 15, 36), (13, 16, 38), (1, 10, 14))
  for y in -50..=50 {
    expect Water.new(river).is_beside(level_line(y), height) == (least <= y.abs() <= most)
  }
}

test "any spine is beside a river just when it is in the plain version" (seed: Int) {
  (feature, _) = odd_river(seed)
  :river(river) = feature.shape else panic("the feature is a river")
  (water, height) = (Water.new(river), feature.height)
  var rng = random.new(seed)
  for point in river.course {
    var spine: List<Point> = [near(edit rng, point, river.half_width + 3 * height)]
    for i in 0..rng.between(1, 3) { spine.push(near(edit rng, spine[i], 2 * height)) }
    expect water.is_near(spine, height) == plain_water.is_near(spine, river, height)
    expect water.is_beside(spine, height) == plain_water.is_beside(spine, river, height)
  }
}

fn near(edit rng: random.Rng, point: Point, reach: Int) -> Point {
  Point { x: point.x + rng.between(-reach, reach), y: point.y + rng.between(-reach, reach) }
}
