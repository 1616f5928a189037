// The rules in NOTES.md, in the words that `place` claims them in. None of this is ever run.

import ./distances { come_within, keep_apart }
import ./features { Feature, River, Town }
import ./geometry { Point, Rect }
import ./given_rules { is_a_pin_that_holds, is_as_given, is_reported, is_respected }
import ./job { Job }
import ./layout { Label, Layout }
import ./positions { Position }
import ./proposals { proposals }
import ./segments { Segment }

// Rules 1 to 4 and 7 to 10, and the order of the lists.
pub spec fn keeps_the_rules(layout: Layout, job: Job) -> Bool {
  are_apart(layout.labels)
    and layout.accounts_for(job.features.size)
    and layout.is_in_order()
    and is_fair(layout, job)
    and (every index in 0..job.features.size { is_respected(index, layout.labels, job) })
    and is_reported(layout.unused, layout.labels, job)
    and every label in layout.labels { is_allowed(label, job) }
}

// A job claims that its usable positions keep the rules for those that are given.
pub spec fn is_allowed(label: Label, job: Job) -> Bool {
  avoids_the_areas(label, job)
    and (is_as_given(label, job) or suits(label.position, job.features[label.feature], job.frame))
}

pub spec fn avoids_the_areas(label: Label, job: Job) -> Bool {
  label.feature < job.features.size
    and not is_hidden(job.features[label.feature], job.areas)
    and not is_reserved(label.position, job.areas)
}

pub spec fn is_hidden(feature: Feature, areas: [Rect]) -> Bool {
  feature.shape is :town(town) and any area in areas {
    area.left < town.center.x < area.right and area.top < town.center.y < area.bottom
  }
}

pub spec fn is_reserved(position: Position, areas: [Rect]) -> Bool {
  any box in position.boxes {
    any area in areas { box.overlaps(area) }
  }
}

pub spec fn is_within_limits(feature: Feature) -> Bool {
  1 <= feature.width <= 1_000_000 and 1 <= feature.height <= 1_000_000 and match feature.shape {
    :town(town) => 0 <= town.radius <= 1_000_000 and is_on_the_map(town.center)
    :river(river) => 0 <= river.half_width <= 1_000_000
      and river.course.size > 0
      and every point in river.course { is_on_the_map(point) }
  }
}

pub spec fn is_on_the_map(point: Point) -> Bool {
  -1_000_000_000 <= point.x <= 1_000_000_000 and -1_000_000_000 <= point.y <= 1_000_000_000
}

pub spec fn is_in_view(point: Point, frame: Rect?) -> Bool {
  page = frame else return true
  page.left <= point.x <= page.right and page.top <= point.y <= page.bottom
}

pub spec fn is_inside(box: Rect, frame: Rect?) -> Bool {
  page = frame else return true
  page.left <= box.left
    and page.top <= box.top
    and box.right <= page.right
    and box.bottom <= page.bottom
}

// The box has the name's size and doesn't touch the dot. Along each axis, it's no farther from the
// dot than a sixth of the name's height, rounded up.
pub spec fn is_beside(box: Rect, town: Town, width: Int, height: Int) -> Bool {
  across = max(max(box.left - town.center.x, town.center.x - box.right), 0)
  down = max(max(box.top - town.center.y, town.center.y - box.bottom), 0)
  box.right - box.left == width
    and box.bottom - box.top == height
    and across * across + down * down > town.radius * town.radius
    and 6 * (max(across, down) - town.radius) < height + 6
}

// The spine is at least as long as the name is wide, since each piece has its share of that.
pub spec fn has_room_along(position: Position, width: Int, height: Int) -> Bool {
  spine = position.spine else return false
  pieces = position.boxes.size
  pieces > 0 and has_steps_of(spine, width.ceil_div(pieces)) and has_boxes_along(position, height)
}

// Each piece of the spine has a box that reaches half the name's height beyond it.
pub spec fn has_boxes_along(position: Position, height: Int) -> Bool {
  spine = position.spine else return false
  spine.size == position.boxes.size + 1 and every piece, box in position.boxes {
    surrounds(box, spine[piece], height) and surrounds(box, spine[piece + 1], height)
  }
}

pub spec fn has_steps_of(spine: [Point], length: Int) -> Bool {
  every i in 1..spine.size {
    is_as_long_as(spine[i].x - spine[i - 1].x, spine[i].y - spine[i - 1].y, length)
  }
}

pub spec fn is_as_long_as(across: Int, down: Int, length: Int) -> Bool {
  opaque
  across * across + down * down >= length * length
}

spec fn surrounds(box: Rect, point: Point, height: Int) -> Bool {
  2 * min(point.x - box.left, box.right - point.x) >= height
    and 2 * min(point.y - box.top, box.bottom - point.y) >= height
}

// The shortest distance from the spine to the course is at least the half width, plus half the
// name's height, less 1. It's at most the half width, plus twice the height, plus 2.
pub spec fn is_beside_river(spine: [Point], river: River, height: Int) -> Bool {
  opaque
  (least, most) = (2 * river.half_width + height - 2, 2 * (river.half_width + 2 * height + 2))
  (every i in 0..river.course.size { keeps_from(spine, line_to(river.course, i), max(least, 0)) })
    and any i in 0..river.course.size { comes_near(spine, line_to(river.course, i), most) }
}

pub spec fn keeps_from(spine: [Point], step: Segment, halves: Int) -> Bool {
  every joint in 1..spine.size { keep_apart(line_to(spine, joint), step, halves) }
}

pub spec fn comes_near(spine: [Point], step: Segment, halves: Int) -> Bool {
  any joint in 1..spine.size { come_within(line_to(spine, joint), step, halves) }
}

// The line to a path's first point is just that point.
pub spec fn line_to(path: [Point], index: Int) -> Segment {
  require 0 <= index < path.size

  Segment { from: path[max(index - 1, 0)], to: path[index] }
}

// A position is inside the frame and beside its feature, and has all the room that was asked for.
pub spec fn suits(position: Position, feature: Feature, frame: Rect?) -> Bool {
  (every box in position.boxes { is_inside(box, frame) }) and match feature.shape {
    :town(town) => position.spine is none
      and position.boxes.size == 1
      and is_beside(position.boxes[0], town, feature.width, feature.height)
    :river(river) => has_room_along(position, feature.width, feature.height)
      and position.spine is some(spine)
      and is_beside_river(spine, river, feature.height)
  }
}

// No box of one label overlaps a box of another.
pub spec fn are_apart(labels: [Label]) -> Bool {
  every i in 0..labels.size {
    every j in 0..labels.size {
      i == j or not collide(labels[i].position, labels[j].position)
    }
  }
}

pub spec fn collide(mine: Position, theirs: Position) -> Bool {
  any a in mine.boxes {
    any b in theirs.boxes { a.overlaps(b) }
  }
}

// Every position that's proposed for a feature is taken by a pin that holds, or by a name that's at
// least as important. None is proposed in a reserved area, or for a town that's hidden.
pub spec fn is_crowded_out(index: Size, labels: [Label], job: Job) -> Bool {
  feature = job.features.get(index) else return false
  is_hidden(feature, job.areas)
    or (is_within_limits(feature)
      and proposals(feature, job.frame) returns _
      and every position in proposals(feature, job.frame) {
        is_reserved(position, job.areas) or is_taken(position, feature.importance, labels, job)
      })
}

pub spec fn is_taken(position: Position, importance: Int, labels: [Label], job: Job) -> Bool {
  any label in labels {
    label.feature < job.features.size
      and (job.features[label.feature].importance >= importance or is_a_pin_that_holds(label, job))
      and collide(position, label.position)
  }
}

pub spec fn is_fair(layout: Layout, job: Job) -> Bool {
  every index in layout.left_off { is_crowded_out(index, layout.labels, job) }
}

// With no frame, every name has a position. With no area either, only another name can take it.
pub proof fn nothing_else_crowds_out(layout: Layout, job: Job) {
  claim if is_fair(layout, job) and job.frame is none and job.areas.is_empty() {
    every index in layout.left_off {
      index < job.features.size and any label in layout.labels {
        label.feature < job.features.size
          and (job.features[label.feature].importance >= job.features[index].importance
            or job.features[label.feature].is_pinned())
      }
    }
  }
}
