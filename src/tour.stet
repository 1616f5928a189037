// The order in which the search takes the features. It goes by what they are, and not by where they
// stand in the caller's list, so that reordering the list doesn't change the map.

import ./features { Feature, Shape }
import ./geometry { Point, Rect }

// Returns the features' indexes, so that most come just after a neighbor. Only those that are alike
// in every respect stay in the caller's order.
pub fn tour_of(features: [Feature]) -> List<u32> {
  claim result.size == features.size
  claim every index in 0..features.size {
    any item in result { item == index }
  }

  spots = features.map(feature => location(feature.shape).z_order())
  var order = List.filled_by(features.size, index => u32(index))
  order.sort_by_int(index => spots[index])
  spec by_spot = order

  // Whole features are slower to compare, so that's only done among those on one spot.
  var first = 0
  for end in 1..order.size + 1 {
    invariant is_permutation(order, by_spot)

    if end < order.size and spots[order[end]] == spots[order[first]] { continue }
    if end - first > 1 { order[first..end].sort_by(index => key_of(features[index])) }
    first = end
  }

  order
}

fn location(shape: Shape) -> Point {
  match shape {
    :town(town) => town.center
    :river(river) => river.course[river.course.size / 2]
  }
}

// All of a feature, in a form that has an order. Each case of a variant has a number, and leaves
// the parts that it lacks empty.
data Key { importance: Int, width: Int, height: Int, shape: ShapeKey, given: GivenKey }
data ShapeKey { case: u8, size: Int, center: Point = Point { x: 0, y: 0 }, course: [Point] = [] }

data GivenKey {
  case: u8,
  box: Rect = Rect { left: 0, top: 0, right: 0, bottom: 0 },
  spine: [Point] = [],
}

Key is Ordered
ShapeKey is Ordered
GivenKey is Ordered

inline fn key_of(feature: Feature) -> Key {
  Key {
    importance: feature.importance,
    width: feature.width,
    height: feature.height,
    shape: match feature.shape {
      :town(town) => ShapeKey { case: 0, size: town.radius, center: town.center }
      :river(river) => ShapeKey { case: 1, size: river.half_width, course: river.course }
    },
    given: match feature.given {
      none => GivenKey { case: 0 }
      some(:kept(:box(box))) => GivenKey { case: 1, box }
      some(:kept(:spine(spine))) => GivenKey { case: 2, spine }
      some(:pinned(:box(box))) => GivenKey { case: 3, box }
      some(:pinned(:spine(spine))) => GivenKey { case: 4, spine }
    },
  }
}

// A field that's added to a feature has to be added to its key, or this fails.
pub proof fn only_alike_features_tie(a: Feature, b: Feature) {
  claim (a == b) == not (key_of(a) < key_of(b) or key_of(b) < key_of(a))
}
