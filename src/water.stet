// Tells whether a name is beside its river, without looking at most of the river's course.

import ./features { River, Side }
import ./geometry { Point, Rect, bounds_of }
import ./segments { Halves, Segment, are_far_apart, step_to }

// The course's steps are grouped in runs of 4, 16, 64 and so on, with a level for each size.
pub type Water { pub readonly river: read River, levels: List<List<Run>> }

const bits_per_level = 2

// The box around a diagonal run is mostly empty. So it also has an `axis` that goes across it, and
// its `extremes` on that axis.
data Run { bounds: Rect, axis: Point, extremes: Segment }

pub fn Water.new(river: River) -> Water {
  course = river.course
  levels = List.filled_by(course.size.bit_width() / bits_per_level, level => {
    size = 1 << (bits_per_level * (level + 1))
    List.filled_by(course.size.ceil_div(size), run => {
      Run.new(course[max(run * size - 1, 0)..min(run * size + size, course.size)])
    })
  })

  Water { river, levels }
}

fn Run.new(points: [Point]) -> Run {
  axis = long_way(points).normal()
  var least = 0, most = 0, low = axis.dot(points[0]), high = low
  for index, point in points {
    shadow = axis.dot(point)
    if shadow < low { (least, low) = (index, shadow) }
    if shadow > high { (most, high) = (index, shadow) }
  }

  Run {
    bounds: bounds_of(points),
    axis,
    extremes: Segment { from: points[least], to: points[most] },
  }
}

// Guesses which way a run lies: from end to end, or if it zigzags, along one step. A poor guess
// only costs time.
fn long_way(points: [Point]) -> Segment {
  step = step_to(points, points.size - 1)
  (short, long) = (step.to.minus(step.from), step.to.minus(points[0]))
  if long.dot(long) < short.dot(short) { step } else { Segment { from: points[0], to: step.to } }
}

// The letters may reach one unit into the water, which is for rounding.
pub fn Water.is_beside(self, spine: [Point], height: Side) -> Bool {
  @is_clear_of(spine, max(2 * @river.half_width + height - 2, 0)) and @is_near(spine, height)
}

// Returns whether all of a spine is at least `gap` from the river's center line.
pub fn Water.is_clear_of(self, spine: [Point], gap: Halves) -> Bool {
  @next_step_near(spine, gap, start: 0) is none
}

// Returns whether a name is close enough to be read as this river's.
pub fn Water.is_near(self, spine: [Point], height: Side) -> Bool {
  reach = 2 * (@river.half_width + 2 * height + 2)
  var start = 0
  while @next_step_near(spine, reach + 1, start) is some(index) {
    for joint in 1..spine.size {
      if step_to(spine, joint).is_within(reach, step_to(@river.course, index)) { return true }
    }

    start = index + 1
  }

  false
}

// Returns the first step from `start` on that's less than `gap` from a spine. It passes over each
// run that's plainly clear, and goes down a level in one that isn't. At depth 0 it takes one step.
fn Water.next_step_near(self, spine: [Point], gap: Halves, start: Size) -> Size? {
  bounds = bounds_of(spine)
  var at = start, depth = @levels.size
  while at < @river.course.size {
    bits = bits_per_level * depth
    if depth == 0 {
      if not is_step_clear(step_to(@river.course, at), spine, bounds, gap) { return at }
    } else if not @levels[depth - 1][at >> bits].is_plainly_clear_of(spine, bounds, gap) {
      depth -= 1
      continue
    }

    at = ((at >> bits) + 1) << bits
    depth = at.trailing_zeros() / bits_per_level
  }

  none
}

// `bounds` is the box around the spine.
inline fn Run.is_plainly_clear_of(self, spine: [Point], bounds: Rect, gap: Halves) -> Bool {
  if are_far_apart(bounds, @bounds, gap) { return true }
  for joint in 1..spine.size {
    piece = step_to(spine, joint)
    if not (piece.is_plainly_clear_of(@bounds, gap)
        or piece.is_clear_along(@axis, @extremes, gap)) {
      return false
    }
  }

  true
}

inline fn is_step_clear(step: Segment, spine: [Point], bounds: Rect, gap: Halves) -> Bool {
  if step.is_plainly_clear_of(bounds, gap) { return true }
  for joint in 1..spine.size {
    piece = step_to(spine, joint)
    if not (are_far_apart(piece.bounds(), step.bounds(), gap) or piece.is_clear_of(step, gap)) {
      return false
    }
  }

  true
}
