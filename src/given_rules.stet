// The rules on given positions, in the words that `place` claims them in. None of this is ever run.

import ./features { Feature, Placement, River, Town }
import ./geometry { Point, Rect }
import ./givens { Verdict }
import ./job { Job }
import ./layout { Label, Reason, Unused }
import ./positions { Position }
import ./rules {
  collide, has_boxes_along, is_beside, is_beside_river, is_hidden, is_in_view, is_inside,
  is_reserved,
}

// For a spine on a river, this only says what it takes to be usable. For the rest it's exact.
pub spec fn is_right_verdict(
  verdict: Verdict,
  feature: Feature,
  frame: Rect?,
  areas: [Rect],
) -> Bool {
  some(:kept(placement) | :pinned(placement)) = feature.given else return verdict is :not_given
  match verdict {
    :not_given => false
    :unfit => placement is :spine(_) or not is_fit(placement, feature)
    :out_of_bounds => is_fit(placement, feature) and match placement {
      :box(box) => not (is_in_sight(feature, frame, areas) and is_inside(box, frame))
        or any area in areas { box.overlaps(area) }
      :spine(_) => frame is not none or areas.size > 0
    }
    :usable(position) => is_fit(placement, feature)
      and is_made_from(position, placement, feature.height)
      and is_in_sight(feature, frame, areas)
      and not is_reserved(position, areas)
      and every box in position.boxes { is_inside(box, frame) }
  }
}

spec fn is_fit(placement: Placement, feature: Feature) -> Bool {
  match feature.shape {
    :town(town) => placement is :box(box)
      and if feature.is_pinned() {
        is_near(box, town, feature.width, feature.height)
      } else {
        is_beside(box, town, feature.width, feature.height)
      }
    :river(river) =>
      placement is :spine(spine) and fits_river(spine, river, feature.width, feature.height)
  }
}

// The box has the name's size and doesn't touch the dot. Along each axis, it's no farther from the
// dot than twice the name's height.
spec fn is_near(box: Rect, town: Town, width: Int, height: Int) -> Bool {
  across = max(max(box.left - town.center.x, town.center.x - box.right), 0)
  down = max(max(box.top - town.center.y, town.center.y - box.bottom), 0)
  box.right - box.left == width
    and box.bottom - box.top == height
    and across * across + down * down > town.radius * town.radius
    and max(across, down) - town.radius <= 2 * height
}

pub spec fn fits_river(spine: [Point], river: River, width: Int, height: Int) -> Bool {
  if not (2 <= spine.size <= 17) { return false }
  (first, last) = (spine[0], spine[spine.size - 1])
  (first.x < last.x or (first.x == last.x and last.y < first.y))
    and width <= length_of(spine) <= 3 * width
    and is_beside_river(spine, river, height)
}

// Each piece is rounded down.
pub spec fn length_of(spine: [Point]) -> Int {
  if spine.size < 2 { return 0 }
  length_of(spine[..spine.size - 1]) + distance(spine[spine.size - 2], spine[spine.size - 1])
}

// A root can only be taken of an Int. A piece whose square isn't one is too long for any name.
pub spec fn distance(from: Point, to: Point) -> Int {
  opaque
  (across, down) = (to.x - from.x, to.y - from.y)
  square = across * across + down * down
  if 0 <= square <= Int.max_value() { square.isqrt() } else { square }
}

spec fn is_made_from(position: Position, placement: Placement, height: Int) -> Bool {
  match placement {
    :box(box) => position.spine is none and position.boxes == [box]
    :spine(spine) => position.spine == spine and has_boxes_along(position, height)
  }
}

spec fn is_in_sight(feature: Feature, frame: Rect?, areas: [Rect]) -> Bool {
  :town(town) = feature.shape else return true
  is_in_view(town.center, frame) and not is_hidden(feature, areas)
}

// The label is in its feature's usable given position.
pub spec fn is_as_given(label: Label, job: Job) -> Bool {
  job.verdicts.get(label.feature) is some(:usable(given)) and given == label.position
}

pub spec fn is_a_pin_that_holds(label: Label, job: Job) -> Bool {
  label.feature < job.features.size
    and job.features[label.feature].is_pinned()
    and is_as_given(label, job)
}

pub spec fn uses_given(index: Int, labels: [Label], job: Job) -> Bool {
  any label in labels { label.feature == index and is_as_given(label, job) }
}

// Rules 8 and 9: a usable position is used, or overlapped by a label that has the right to it.
pub spec fn is_respected(index: Int, labels: [Label], job: Job) -> Bool {
  some(:usable(given)) = job.verdicts.get(index) else return true
  uses_given(index, labels, job) or any label in labels {
    may_displace(label, index, job) and collide(given, label.position)
  }
}

pub spec fn may_displace(label: Label, index: Int, job: Job) -> Bool {
  own = job.features.get(index) else return false
  other = job.features.get(label.feature) else return false
  is_earlier_equal = other.importance == own.importance and label.feature < index
  if own.is_pinned() {
    is_a_pin_that_holds(label, job) and (other.importance > own.importance or is_earlier_equal)
  } else {
    is_a_pin_that_holds(label, job)
      or other.importance > own.importance
      or (is_earlier_equal and is_as_given(label, job))
  }
}

// Rule 10: the list has just the features that it should, once each and in order.
pub spec fn is_reported(unused: [Unused], labels: [Label], job: Job) -> Bool {
  (every i in 1..unused.size { unused[i - 1].feature < unused[i].feature })
    and (every entry in unused { reason_for(entry.feature, labels, job) == entry.reason })
    and every index in 0..job.verdicts.size {
      reason_for(index, labels, job) is none or any entry in unused { entry.feature == index }
    }
}

pub spec fn reason_for(index: Int, labels: [Label], job: Job) -> Reason? {
  match try job.verdicts.get(index) {
    :not_given => none
    :unfit => :unfit
    :out_of_bounds => :out_of_bounds
    :usable(_) => if uses_given(index, labels, job) { none } else { :displaced }
  }
}
