// Features for tests.

import random
import ./features { Feature, Town }
import ./geometry { Point }

pub fn town_at(x: Int, y: Int, importance: Int = 0) -> Feature {
  Feature {
    shape: :town(Town { center: Point { x, y }, radius: 2 }),
    width: 40,
    height: 12,
    importance,
  }
}

// Returns features in a square of this side. There are few importances, so that many tie.
pub fn random_map(seed: Int, count: Size, side: Int) -> List<Feature> {
  var rng = random.new(seed)
  List.filled_by(count, _ => {
    center = Point { x: rng.below(side), y: rng.below(side) }
    Feature {
      shape: :town(Town { center, radius: rng.below(4) }),
      width: rng.between(20, 70),
      height: rng.between(8, 16),
      importance: rng.between(-2, 2),
    }
  })
}
