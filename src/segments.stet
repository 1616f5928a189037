// Compares the distance between two straight lines with a limit, exactly. Their ends must be within
// a few labels of the limits on features, or the products won't fit. Ink under a name is measured
// in strokes.stet instead.

import ./distances { come_within, has_ends_astride, is_end_of, is_in_box, is_in_shadow, keep_apart }
import ./geometry { Point, Rect, box_around }

// Its ends may be the same.
pub data Segment { from: Point, to: Point }

// A distance in half units, since half a name's height needn't be whole.
pub type Halves = Int where 0 <= it < 1 << 24

// Returns the step that leads to a point of a path. The first has no length, so that even a path of
// one point has a step.
pub inline fn step_to(path: [Point], index: Size) -> Segment {
  Segment { from: path[max(index - 1, 0)], to: path[index] }
}

pub inline fn Segment.bounds(self) -> Rect { box_around(@from, @to, 0) }

pub inline fn Segment.normal(self) -> Point { Point { x: @to.y - @from.y, y: @from.x - @to.x } }

// Returns whether the segments are at least `gap` apart. The shortest line between them is at right
// angles to one, or else joins two of their ends.
pub fn Segment.is_clear_of(self, other: Segment, gap: Halves) -> Bool {
  claim if result { keep_apart(self, other, gap) }

  gap == 0
    or @is_clear_along(@normal(), other, gap)
    or @is_clear_along(other.normal(), other, gap)
    or @is_clear_along(@from.minus(other.from), other, gap)
    or @is_clear_along(@from.minus(other.to), other, gap)
    or @is_clear_along(@to.minus(other.from), other, gap)
    or @is_clear_along(@to.minus(other.to), other, gap)
}

// Returns true only if all of a box is at least `gap` away. It's quick, and may miss a box that's
// just that far beyond one end.
pub inline fn Segment.is_plainly_clear_of(self, box: Rect, gap: Halves) -> Bool {
  claim every other: Segment {
    if result and is_in_box(other, box) { keep_apart(self, other, gap) }
  }

  if are_far_apart(@bounds(), box, gap) { return true }

  // One of the box's diagonals casts the same shadow as all of it.
  axis = @normal()
  (first, last) = if (axis.x < 0) == (axis.y < 0) {
    (box.top, box.bottom)
  } else {
    (box.bottom, box.top)
  }

  diagonal = Segment { from: Point { x: box.left, y: first }, to: Point { x: box.right, y: last } }
  prove every point: Point {
    if box.reaches(point) { is_in_shadow(point, diagonal, axis) }
  }

  @is_clear_along(axis, diagonal, gap)
}

// Returns whether two boxes are at least `gap` apart. They may be far beyond the limits.
pub inline fn are_far_apart(a: Rect, b: Rect, gap: Halves) -> Bool {
  claim every first: Segment {
    every second: Segment {
      if result and is_in_box(first, a) and is_in_box(second, b) { keep_apart(first, second, gap) }
    }
  }

  across = max(max(b.left - a.right, a.left - b.right), 0)
  down = max(max(b.top - a.bottom, a.top - b.bottom), 0)
  is_far = 2 * max(across, down) >= gap or 4 * (across * across + down * down) >= gap * gap
  prove every first: Segment {
    every second: Segment {
      if is_far and is_in_box(first, a) and is_in_box(second, b) { keep_apart(first, second, gap) }
    }
  } by {
    distances.apart_by_boxes(first, second, across, down, gap)
  }

  is_far
}

// Returns whether the segments' shadows on an axis are apart, and by at least `gap`.
pub inline fn Segment.is_clear_along(self, axis: Point, other: Segment, gap: Halves) -> Bool {
  claim every inner: Segment {
    if result and is_in_shadow(inner.from, other, axis) and is_in_shadow(inner.to, other, axis) {
      keep_apart(self, inner, gap)
    }
  } by {
    distances.apart_by_shadows(self, inner, axis, distances.room_along(axis, self, other), gap)
  }

  (a, b, c, d) = (axis.dot(@from), axis.dot(@to), axis.dot(other.from), axis.dot(other.to))
  between = max(min(a, b) - max(c, d), min(c, d) - max(a, b))
  between > 0 and i128(between) * between >= (i128(gap * gap) * axis.dot(axis) + 3) / 4
}

// Returns whether the segments are at most `reach` apart.
pub fn Segment.is_within(self, reach: Halves, other: Segment) -> Bool {
  claim if result { come_within(self, other, reach) }

  proof if has_ends_astride(self, other) and has_ends_astride(other, self) {
    distances.within_at_crossing(self, other, reach)
  }

  @passes_within(reach, other.from)
    or @passes_within(reach, other.to)
    or other.passes_within(reach, @from)
    or other.passes_within(reach, @to)
    or (@straddles(other) and other.straddles(self))
}

fn Segment.passes_within(self, reach: Halves, point: Point) -> Bool {
  claim every other: Segment {
    if result and is_end_of(point, other) {
      come_within(self, other, reach) and come_within(other, self, reach)
    }
  } by {
    distances.within_at_an_end(self, other, point, reach)
  }

  (line, offset) = (@to.minus(@from), point.minus(@from))
  if 0 < line.dot(offset) < line.dot(line) {
    aside = line.cross(offset)
    return i128(aside) * aside <= i128(reach * reach) * line.dot(line) / 4
  }

  beyond = if line.dot(offset) <= 0 { offset } else { point.minus(@to) }
  beyond.dot(beyond) <= reach * reach / 4
}

// Returns whether the ends are on opposite sides of the line that `other` lies on.
fn Segment.straddles(self, other: Segment) -> Bool {
  claim result == has_ends_astride(self, other)

  line = other.to.minus(other.from)
  (first, second) = (line.cross(@from.minus(other.from)), line.cross(@to.minus(other.from)))
  min(first, second) < 0 < max(first, second)
}
