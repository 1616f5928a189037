// Decides whether a position that the caller gave can be used. Its numbers may be any Ints.

import ./features { Feature, Placement, River, Side, Town, label_range }
import ./framing { visible_part }
import ./geometry { Point, Rect, box_around }
import ./positions { Position, margin, max_pieces }
import ./reserved { hides, reserves }
import ./rules { is_within_limits }
import ./given_rules { is_right_verdict }
import ./water { Water }

pub type Verdict = not_given | unfit | out_of_bounds | usable(Position)

pub fn judge(feature: Feature, frame: Rect?, areas: [Rect]) -> Verdict {
  proved require is_within_limits(feature)
  claim is_right_verdict(result, feature, frame, areas)

  some(:kept(placement) | :pinned(placement)) = feature.given else return :not_given
  position = fit_position(placement, feature) else return :unfit
  if hides(areas, feature) or reserves(areas, position) { return :out_of_bounds }
  if frame is some(page) and not is_on_the_page(position, feature, page) { return :out_of_bounds }
  :usable(position)
}

// Returns none if the placement is unfit.
fn fit_position(placement: Placement, feature: Feature) -> Position? {
  if placement is :box(box) and feature.shape is :town(town) and fits_town(box, town, feature) {
    return Position { boxes: [box] }
  }

  if placement is :spine(spine)
      and feature.shape is :river(river)
      and fits_river(spine, river, feature.width, feature.height) {
    padding = feature.height.ceil_div(2)
    boxes = List.filled_by(spine.size - 1, i => box_around(spine[i], spine[i + 1], padding))
    return Position { boxes, spine }
  }

  none
}

fn fits_town(box: Rect, town: Town, feature: Feature) -> Bool {
  // An inverted box overlaps nothing, and may have an edge anywhere.
  if not (label_range.overlaps(box) and label_range.contains(box)) { return false }
  across = max(max(box.left - town.center.x, town.center.x - box.right), 0)
  down = max(max(box.top - town.center.y, town.center.y - box.bottom), 0)
  leeway = if feature.is_pinned() { 2 * feature.height } else { margin(feature.height) }
  box.width() == feature.width
    and box.height() == feature.height
    and max(across, down) <= town.radius + leeway
    and across * across + down * down > town.radius * town.radius
}

// Each test keeps the numbers small enough for the next.
fn fits_river(spine: [Point], river: River, width: Side, height: Side) -> Bool {
  claim if result { given_rules.fits_river(spine, river, width, height) }

  1 <= spine.size - 1 <= max_pieces
    and spine.all(joint => label_range.reaches(joint))
    and reads_forward(spine[spine.size - 1].minus(spine[0]))
    and width <= length_of(spine) <= 3 * width
    and Water.new(river).is_beside(spine, height)
}

fn reads_forward(heading: Point) -> Bool { heading.x > 0 or (heading.x == 0 and heading.y < 0) }

// Each piece is rounded down.
fn length_of(spine: [Point]) -> Int {
  claim result == given_rules.length_of(spine)

  var length = 0
  for i in 1..spine.size { length += distance(spine[i - 1], spine[i]) }
  length
}

fn distance(from: Point, to: Point) -> Int {
  claim result == given_rules.distance(from, to)

  to.minus(from).length()
}

fn is_on_the_page(position: Position, feature: Feature, page: Rect) -> Bool {
  position.boxes.all(box => page.contains(box)) and match feature.shape {
    :town(town) => page.reaches(town.center)
    :river(river) =>
      river.course.any(point => page.reaches(point)) or visible_part(river, page) is not none
  }
}
