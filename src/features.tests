fn tiny_town(x: Int = 0, y: Int = 0, radius: Int = 0, width: Int = 1, height: Int = 1) -> Feature {
  Feature { shape: :town(Town { center: Point { x, y }, radius }), width, height }
}

test "the ends of every range are accepted" {
  validate([tiny_town(), tiny_town(1_000_000_000, -1_000_000_000, 1_000_000, 1_000_000, 1_000_000)])
}

test "a label needs a size" {
  size = each(Int.min_value(), 0, 1_000_001)
  expect validate([tiny_town(width: size)]) fails InvalidFeature { feature: 0, flaw: :label_size }
  expect validate([tiny_town(height: size)]) fails InvalidFeature { feature: 0, flaw: :label_size }
}

test "a dot can't be negative or huge" {
  expect validate([tiny_town(radius: each(-1, 1_000_001))]) fails InvalidFeature {
    feature: 0,
    flaw: :symbol_size,
  }
}

test "a town that's too far out is refused by its index" {
  far = each(Int.min_value(), -1_000_000_001, 1_000_000_001)
  expect validate([tiny_town(), tiny_town(x: far)]) fails InvalidFeature {
    feature: 1,
    flaw: :coordinate,
  }

  expect validate([tiny_town(), tiny_town(y: far)]) fails InvalidFeature {
    feature: 1,
    flaw: :coordinate,
  }
}

fn level_river(xs: [Int], half_width: Int = 0) -> Feature {
  Feature {
    ..tiny_town(),
    shape: :river(River { course: xs.map(x => Point { x, y: 0 }), half_width }),
  }
}

test "a river is checked at every point" {
  validate([level_river([0]), level_river([-1_000_000_000, 1_000_000_000], 1_000_000)])
  expect validate([level_river([])]) fails InvalidFeature { feature: 0, flaw: :empty_course }
  expect validate([level_river([0], -1)]) fails InvalidFeature { feature: 0, flaw: :symbol_size }
  expect validate([level_river([0, 1_000_000_001, 0])]) fails InvalidFeature {
    feature: 0,
    flaw: :coordinate,
  }
}

expect "{InvalidFeature { feature: 3, flaw: :label_size }}"
  == "feature 3 needs a width and a height from 1 to 1000000"
