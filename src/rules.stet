// The rules in NOTES.md, in the words that `place` claims them in. None of this is ever run.

import ./features { Feature, Town }
import ./geometry { Point, Rect }

pub spec fn is_within_limits(feature: Feature) -> Bool {
  1 <= feature.width <= 1_000_000 and 1 <= feature.height <= 1_000_000 and match feature.shape {
    :town(town) => 0 <= town.radius <= 1_000_000 and is_on_the_map(town.center)
    :river(river) => 0 <= river.half_width <= 1_000_000
      and river.course.size > 0
      and every point in river.course { is_on_the_map(point) }
  }
}

pub spec fn is_on_the_map(point: Point) -> Bool {
  -1_000_000_000 <= point.x <= 1_000_000_000 and -1_000_000_000 <= point.y <= 1_000_000_000
}

pub spec fn is_inside(box: Rect, frame: Rect?) -> Bool {
  page = frame else return true
  page.left <= box.left
    and page.top <= box.top
    and box.right <= page.right
    and box.bottom <= page.bottom
}

// The box has the name's size and doesn't touch the dot. Along each axis, it's no farther from the
// dot than a sixth of the name's height, rounded up.
pub spec fn is_beside(box: Rect, town: Town, width: Int, height: Int) -> Bool {
  across = max(max(box.left - town.center.x, town.center.x - box.right), 0)
  down = max(max(box.top - town.center.y, town.center.y - box.bottom), 0)
  box.right - box.left == width
    and box.bottom - box.top == height
    and across * across + down * down > town.radius * town.radius
    and 6 * (max(across, down) - town.radius) < height + 6
}
