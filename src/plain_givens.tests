// The plain version of givens.stet.

import ./features { Feature, River, Town }
import ./geometry { Point, Rect }
import ./givens { Verdict }
import ./plain { collide }
import ./plain_framing { fits, is_hidden, visible_part }
import ./plain_water { is_beside }
import ./positions { Position }

pub fn plain_verdict(feature: Feature, frame: Rect?, areas: [Rect]) -> Verdict {
  some(:kept(placement) | :pinned(placement)) = feature.given else return :not_given
  position = match (placement, feature.shape) {
    (:box(box), :town(town)) if suits_town(box, town, feature) => Position { boxes: [box] }
    (:spine(spine), :river(river)) if suits_river(spine, river, feature) =>
      along(spine, feature.height)
    else => return :unfit
  }

  if is_hidden(feature, areas) or collide(position.boxes, areas) { return :out_of_bounds }
  page = frame else return :usable(position)
  if visible_part(feature.shape, page) is none { return :out_of_bounds }
  if position.boxes.all(box => fits(box, page)) { :usable(position) } else { :out_of_bounds }
}

fn suits_town(box: Rect, town: Town, feature: Feature) -> Bool {
  if i128(box.right) - box.left != feature.width { return false }
  if i128(box.bottom) - box.top != feature.height { return false }
  x = (i128(town.center.x.clamp(box.left, box.right)) - town.center.x).abs()
  y = (i128(town.center.y.clamp(box.top, box.bottom)) - town.center.y).abs()
  beyond = if feature.given is some(:pinned(_)) {
    2 * feature.height
  } else {
    (feature.height + 5) / 6
  }

  x <= town.radius + beyond and y <= town.radius + beyond and x * x + y * y > town.radius.pow(2)
}

fn suits_river(spine: [Point], river: River, feature: Feature) -> Bool {
  if spine.size < 2 or spine.size > 17 { return false }
  if spine.any(it => max(F64(it.x).abs(), F64(it.y).abs()) > 1.1e9) { return false }
  (first, last) = (spine[0], spine[spine.size - 1])
  var length = 0
  for i in 1..spine.size {
    length += ((spine[i].x - spine[i - 1].x).pow(2) + (spine[i].y - spine[i - 1].y).pow(2)).isqrt()
  }

  (first.x, -first.y) < (last.x, -last.y)
    and feature.width <= length <= 3 * feature.width
    and is_beside(spine, river, feature.height)
}

fn along(spine: [Point], height: Int) -> Position {
  half = (height + 1) / 2
  boxes = List.filled_by(spine.size - 1, i => Rect {
    left: min(spine[i].x, spine[i + 1].x) - half,
    top: min(spine[i].y, spine[i + 1].y) - half,
    right: max(spine[i].x, spine[i + 1].x) + half,
    bottom: max(spine[i].y, spine[i + 1].y) + half,
  })

  Position { boxes, spine }
}
