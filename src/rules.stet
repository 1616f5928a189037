// The rules in NOTES.md, in the words that `place` claims them in. None of this is ever run.

import ./features { Feature }
import ./geometry { Point }

pub spec fn is_within_limits(feature: Feature) -> Bool {
  1 <= feature.width <= 1_000_000 and 1 <= feature.height <= 1_000_000 and match feature.shape {
    :town(town) => 0 <= town.radius <= 1_000_000 and is_on_the_map(town.center)
    :river(river) => 0 <= river.half_width <= 1_000_000
      and river.course.size > 0
      and every point in river.course { is_on_the_map(point) }
  }
}

spec fn is_on_the_map(point: Point) -> Bool {
  -1_000_000_000 <= point.x <= 1_000_000_000 and -1_000_000_000 <= point.y <= 1_000_000_000
}
