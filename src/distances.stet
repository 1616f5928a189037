// What the distance between two segments is, and the geometry that proves segments.stet right.
// None of this is ever run.

import ./geometry { Point, Rect }
import ./segments { Segment }

// A point on each of two segments: `first / whole` of the way along one, and `second / whole` of
// the way along the other.
spec data Pair { first: Int, second: Int, whole: Int }

spec fn Pair.is_valid(self) -> Bool {
  @whole > 0 and 0 <= @first <= @whole and 0 <= @second <= @whole
}

// Returns how far apart the points are on one axis, times `whole`. There the segments run from a to
// b, and from c to d.
spec fn Pair.offset(self, a: Int, b: Int, c: Int, d: Int) -> Int {
  (a * @whole + (b - a) * @first) - (c * @whole + (d - c) * @second)
}

spec fn Pair.across(self, a: Segment, b: Segment) -> Int {
  @offset(a.from.x, a.to.x, b.from.x, b.to.x)
}

spec fn Pair.down(self, a: Segment, b: Segment) -> Int {
  @offset(a.from.y, a.to.y, b.from.y, b.to.y)
}

// This is positive if the points are more than `halves / 2` apart, and negative if they're less.
spec fn Pair.excess(self, a: Segment, b: Segment, halves: Int) -> Int {
  (x, y) = (@across(a, b), @down(a, b))
  4 * (x * x + y * y) - (halves * @whole) * (halves * @whole)
}

// Every point of one is at least `halves / 2` from every point of the other.
pub spec fn keep_apart(a: Segment, b: Segment, halves: Int) -> Bool {
  opaque
  every pair: Pair {
    if pair.is_valid() { pair.excess(a, b, halves) >= 0 }
  }
}

// Some point of one is at most `halves / 2` from some point of the other.
pub spec fn come_within(a: Segment, b: Segment, halves: Int) -> Bool {
  opaque
  any pair: Pair { pair.is_valid() and pair.excess(a, b, halves) <= 0 }
}

pub spec fn is_in_box(segment: Segment, box: Rect) -> Bool {
  box.reaches(segment.from) and box.reaches(segment.to)
}

pub spec fn shadow(point: Point, axis: Point) -> Int { axis.x * point.x + axis.y * point.y }

pub spec fn is_in_shadow(point: Point, of: Segment, axis: Point) -> Bool {
  (from, to) = (shadow(of.from, axis), shadow(of.to, axis))
  min(from, to) <= shadow(point, axis) <= max(from, to)
}

// Returns the room between the span from a to b and that from c to d.
spec fn room(a: Int, b: Int, c: Int, d: Int) -> Int {
  max(max(min(a, b) - max(c, d), min(c, d) - max(a, b)), 0)
}

pub spec fn room_along(axis: Point, a: Segment, b: Segment) -> Int {
  room(shadow(a.from, axis), shadow(a.to, axis), shadow(b.from, axis), shadow(b.to, axis))
}

proof fn offset_spans_room(pair: Pair, a: Int, b: Int, c: Int, d: Int, least: Int) {
  require pair.is_valid(), 0 <= least <= room(a, b, c, d)
  claim pair.offset(a, b, c, d) * pair.offset(a, b, c, d)
    >= (least * pair.whole) * (least * pair.whole)

  square_grows(least * pair.whole, pair.offset(a, b, c, d))
}

proof fn square_grows(small: Int, large: Int) {
  require 0 <= small <= large.abs()
  claim small * small <= large * large
}

// Segments are as far apart as their boxes.
pub proof fn apart_by_boxes(a: Segment, b: Segment, across: Int, down: Int, gap: Int) {
  require 0 <= across <= room(a.from.x, a.to.x, b.from.x, b.to.x)
  require 0 <= down <= room(a.from.y, a.to.y, b.from.y, b.to.y)
  require 4 * (across * across + down * down) >= gap * gap
  claim keep_apart(a, b, gap)

  prove every pair: Pair {
    if pair.is_valid() { pair.excess(a, b, gap) >= 0 }
  } by {
    offset_spans_room(pair, a.from.x, a.to.x, b.from.x, b.to.x, across)
    offset_spans_room(pair, a.from.y, a.to.y, b.from.y, b.to.y, down)
    mul_monotonic(gap * gap, 4 * (across * across + down * down), pair.whole * pair.whole)
  }
}

// Segments are as far apart as their shadows on any axis.
pub proof fn apart_by_shadows(a: Segment, b: Segment, axis: Point, between: Int, gap: Int) {
  require 0 < between <= room_along(axis, a, b)
  require 4 * between * between >= gap * gap * shadow(axis, axis)
  claim keep_apart(a, b, gap)

  prove axis.x != 0 or axis.y != 0

  (p, q) = (shadow(a.from, axis), shadow(a.to, axis))
  (r, s) = (shadow(b.from, axis), shadow(b.to, axis))
  prove every pair: Pair {
    if pair.is_valid() { pair.excess(a, b, gap) >= 0 }
  } by {
    offset_spans_room(pair, p, q, r, s, between)
    longer_than_shadow(
      pair.across(a, b),
      pair.down(a, b),
      axis,
      pair.offset(p, q, r, s),
      gap * pair.whole,
    )
  }
}

pub proof fn apart_both_ways(a: Segment, b: Segment, gap: Int) {
  about keep_apart(a, b, gap)
  claim if keep_apart(a, b, gap) { keep_apart(b, a, gap) }

  prove every pair: Pair {
    if keep_apart(a, b, gap) and pair.is_valid() { pair.excess(b, a, gap) >= 0 }
  } by {
    same_both_ways(pair, b, a, gap)
  }
}

spec fn Pair.swapped(self) -> Pair { Pair { first: @second, second: @first, whole: @whole } }

proof fn same_both_ways(pair: Pair, a: Segment, b: Segment, halves: Int) {
  claim pair.swapped().excess(b, a, halves) == pair.excess(a, b, halves)
}

// This is the Cauchy-Schwarz inequality.
proof fn longer_than_shadow(x: Int, y: Int, axis: Point, along: Int, halves: Int) {
  require axis.x != 0 or axis.y != 0, along == axis.x * x + axis.y * y
  require 4 * along * along >= halves * halves * shadow(axis, axis)
  claim 4 * (x * x + y * y) >= halves * halves

  aside = axis.x * y - axis.y * x
  prove (x * x + y * y) * shadow(axis, axis) == along * along + aside * aside
  square_grows(0, aside)
}

proof fn within_at(pair: Pair, a: Segment, b: Segment, reach: Int) {
  require pair.is_valid(), pair.excess(a, b, reach) <= 0
  claim come_within(a, b, reach) and come_within(b, a, reach)

  same_both_ways(pair, a, b, reach)
}

pub spec fn is_end_of(point: Point, segment: Segment) -> Bool {
  point == segment.from or point == segment.to
}

spec fn squared_distance(a: Point, b: Point) -> Int {
  (b.x - a.x) * (b.x - a.x) + (b.y - a.y) * (b.y - a.y)
}

// These are how far a point is along a segment and to its side, times the segment's length.
spec fn along(a: Segment, point: Point) -> Int {
  (a.to.x - a.from.x) * (point.x - a.from.x) + (a.to.y - a.from.y) * (point.y - a.from.y)
}

spec fn aside(a: Segment, point: Point) -> Int {
  (a.to.x - a.from.x) * (point.y - a.from.y) - (a.to.y - a.from.y) * (point.x - a.from.x)
}

// The nearest point to one of b's ends is either between a's ends, or one of them.
pub proof fn within_at_an_end(a: Segment, b: Segment, end: Point, reach: Int) {
  spec whole = squared_distance(a.from, a.to)
  spec is_abreast = 0 < along(a, end) < whole
  spec nearer = if along(a, end) <= 0 { a.from } else { a.to }

  require is_end_of(end, b)
  require if is_abreast {
    4 * aside(a, end) * aside(a, end) <= reach * reach * whole
  } else {
    4 * squared_distance(nearer, end) <= reach * reach
  }

  claim come_within(a, b, reach) and come_within(b, a, reach)

  if is_abreast {
    within_at_foot(a, b, end, reach)
  } else {
    within_at_ends(a, b, nearer, end, reach)
  }
}

proof fn within_at_ends(a: Segment, b: Segment, mine: Point, theirs: Point, reach: Int) {
  require is_end_of(mine, a), is_end_of(theirs, b)
  require 4 * squared_distance(mine, theirs) <= reach * reach
  claim come_within(a, b, reach) and come_within(b, a, reach)

  pair = Pair { first: Int(mine != a.from), second: Int(theirs != b.from), whole: 1 }
  within_at(pair, a, b, reach)
}

// The line from b's end meets a at a right angle.
proof fn within_at_foot(a: Segment, b: Segment, end: Point, reach: Int) {
  spec whole = squared_distance(a.from, a.to)

  require is_end_of(end, b), 0 < along(a, end) < whole
  require 4 * aside(a, end) * aside(a, end) <= reach * reach * whole

  claim come_within(a, b, reach) and come_within(b, a, reach)

  pair = Pair { first: along(a, end), second: if end == b.from { 0 } else { whole }, whole }

  // The line between the pair is a multiple of the normal to a.
  scaled_length(
    pair.across(a, b),
    pair.down(a, b),
    a.to.y - a.from.y,
    a.from.x - a.to.x,
    aside(a, end),
    whole,
    reach,
  )
  within_at(pair, a, b, reach)
}

proof fn scaled_length(
  x: Int,
  y: Int,
  unit_x: Int,
  unit_y: Int,
  scale: Int,
  whole: Int,
  reach: Int,
) {
  require x == unit_x * scale, y == unit_y * scale, whole == unit_x * unit_x + unit_y * unit_y
  require whole > 0, 4 * scale * scale <= reach * reach * whole
  claim 4 * (x * x + y * y) <= (reach * whole) * (reach * whole)
}

pub spec fn has_ends_astride(a: Segment, b: Segment) -> Bool {
  min(aside(b, a.from), aside(b, a.to)) < 0 < max(aside(b, a.from), aside(b, a.to))
}

pub proof fn within_at_crossing(a: Segment, b: Segment, reach: Int) {
  require has_ends_astride(a, b), has_ends_astride(b, a)
  claim come_within(a, b, reach)

  (first, second, whole) = (aside(b, a.from), -aside(a, b.from), aside(b, a.from) - aside(b, a.to))
  if whole > 0 {
    within_at(Pair { first, second, whole }, a, b, reach)
  } else {
    within_at(Pair { first: -first, second: -second, whole: -whole }, a, b, reach)
  }
}
