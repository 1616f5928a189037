// Tells whether a name is beside its river, without looking at most of the river's course.

import ./distances { is_in_shadow }
import ./features { River, Side }
import ./geometry { Point, Rect, bounds_of }
import ./rules { comes_near, is_beside_river, keeps_from, line_to }
import ./segments { Halves, Segment, are_far_apart, step_to }

// The course's steps are grouped in runs of 4, 16, 64 and so on, with a level for each size.
pub type Water { pub readonly river: read River, levels: List<List<Run>> }
  claim every level, runs in @levels {
    hold_each_step(runs, @river.course, bits_per_level * (level + 1))
  }

const bits_per_level = 2

// The box around a diagonal run is mostly empty. So it also has an `axis` that goes across it, and
// its `extremes` on that axis.
data Run { bounds: Rect, axis: Point, extremes: Segment }

spec fn Run.holds(self, point: Point) -> Bool {
  @bounds.reaches(point) and is_in_shadow(point, @extremes, @axis)
}

spec fn hold_each_step(runs: [Run], course: [Point], bits: Int) -> Bool {
  0 <= bits < 63 and every i in 0..course.size {
    (i >> bits) < runs.size
      and runs[i >> bits].holds(course[max(i - 1, 0)])
      and runs[i >> bits].holds(course[i])
  }
}

pub fn Water.new(river: River) -> Water {
  claim result.river == river

  levels = List.filled_by(river.course.size.bit_width() / bits_per_level, level => {
    runs_of(river.course, bits_per_level * (level + 1))
  })

  Water { river, levels }
}

// Each has `1 << bits` steps, but for the last.
fn runs_of(course: [Point], bits: Int) -> List<Run> {
  require 0 <= bits < 63
  claim hold_each_step(result, course, bits)

  size = 1 << bits
  List.filled_by(course.size.ceil_div(size), run => {
    Run.of_steps(course, run * size, min(run * size + size, course.size))
  })
}

fn Run.of_steps(course: [Point], first: Size, end: Size) -> Run {
  claim end <= course.size and every i in max(first - 1, 0)..end { result.holds(course[i]) }

  Run.new(course[max(first - 1, 0)..end])
}

fn Run.new(points: [Point]) -> Run {
  claim every point in points { result.holds(point) }

  axis = long_way(points).normal()
  var least = 0, most = 0, low = axis.dot(points[0]), high = low
  for index, point in points {
    invariant low == distances.shadow(points[least], axis)
      and high == distances.shadow(points[most], axis)
    invariant every earlier in points[..index] { low <= distances.shadow(earlier, axis) <= high }

    shadow = axis.dot(point)
    if shadow < low { (least, low) = (index, shadow) }
    if shadow > high { (most, high) = (index, shadow) }
  }

  Run {
    bounds: bounds_of(points),
    axis,
    extremes: Segment { from: points[least], to: points[most] },
  }
}

// Guesses which way a run lies: from end to end, or if it zigzags, along one step. A poor guess
// only costs time.
fn long_way(points: [Point]) -> Segment {
  step = step_to(points, points.size - 1)
  (short, long) = (step.to.minus(step.from), step.to.minus(points[0]))
  if long.dot(long) < short.dot(short) { step } else { Segment { from: points[0], to: step.to } }
}

// The letters may reach one unit into the water, which is for rounding.
pub fn Water.is_beside(self, spine: [Point], height: Side) -> Bool {
  claim if result { is_beside_river(spine, @river, height) }

  @is_clear_of(spine, max(2 * @river.half_width + height - 2, 0)) and @is_near(spine, height)
}

// Returns whether all of a spine is at least `gap` from the river's center line.
pub fn Water.is_clear_of(self, spine: [Point], gap: Halves) -> Bool {
  claim if result { @keeps_from(spine, gap, 0, @river.course.size) }

  @next_step_near(spine, gap, start: 0) is none
}

// Returns whether a name is close enough to be read as this river's.
pub fn Water.is_near(self, spine: [Point], height: Side) -> Bool {
  claim if result {
    any i in 0..@river.course.size {
      comes_near(spine, line_to(@river.course, i), 2 * (@river.half_width + 2 * height + 2))
    }
  }

  reach = 2 * (@river.half_width + 2 * height + 2)
  var start = 0
  while @next_step_near(spine, reach + 1, start) is some(index) {
    for joint in 1..spine.size {
      if step_to(spine, joint).is_within(reach, step_to(@river.course, index)) { return true }
    }

    start = index + 1
  }

  false
}

// Returns the first step from `start` on that's less than `gap` from a spine. It passes over each
// run that's plainly clear, and goes down a level in one that isn't. At depth 0 it takes one step.
fn Water.next_step_near(self, spine: [Point], gap: Halves, start: Size) -> Size? {
  claim if result is none { @keeps_from(spine, gap, start, @river.course.size) }

  bounds = bounds_of(spine)
  var at = start, depth = @levels.size
  while at < @river.course.size {
    invariant at >= start and @keeps_from(spine, gap, start, at)

    bits = bits_per_level * depth
    if depth == 0 {
      if not is_step_clear(step_to(@river.course, at), spine, bounds, gap) { return at }
    } else if not @levels[depth - 1][at >> bits].is_plainly_clear_of(spine, bounds, gap) {
      depth -= 1
      continue
    }

    at = ((at >> bits) + 1) << bits
    depth = at.trailing_zeros() / bits_per_level
  }

  none
}

spec fn Water.keeps_from(self, spine: [Point], gap: Int, start: Int, end: Int) -> Bool {
  every i in max(start, 0)..min(end, @river.course.size) {
    keeps_from(spine, line_to(@river.course, i), gap)
  }
}

// `bounds` is the box around the spine.
inline fn Run.is_plainly_clear_of(self, spine: [Point], bounds: Rect, gap: Halves) -> Bool {
  proved require every joint in spine { bounds.reaches(joint) }
  claim every step: Segment {
    if result and @holds(step.from) and @holds(step.to) { keeps_from(spine, step, gap) }
  }

  if are_far_apart(bounds, @bounds, gap) { return true }
  for joint in 1..spine.size {
    piece = step_to(spine, joint)
    if not (piece.is_plainly_clear_of(@bounds, gap)
        or piece.is_clear_along(@axis, @extremes, gap)) {
      return false
    }
  }

  true
}

inline fn is_step_clear(step: Segment, spine: [Point], bounds: Rect, gap: Halves) -> Bool {
  proved require every joint in spine { bounds.reaches(joint) }
  claim if result { keeps_from(spine, step, gap) }

  if step.is_plainly_clear_of(bounds, gap) { return true }
  for joint in 1..spine.size {
    piece = step_to(spine, joint)
    if not (are_far_apart(piece.bounds(), step.bounds(), gap) or piece.is_clear_of(step, gap)) {
      return false
    }
  }

  true
}
