// Tells whether a name is beside its river, without looking at most of the river's course.

import ./features { River, Side }
import ./geometry { Point, Rect, box_around }
import ./segments { Halves, Segment, step_to }

// The course's steps are grouped in *runs*, and `levels[k]` has a box around each run of 2^k steps.
// The last level has just one.
pub type Water { pub readonly river: read River, levels: List<List<Rect>> }

pub fn Water.new(river: River) -> Water {
  var levels = List<List<Rect>>()
  var boxes = List.filled_by(river.course.size, index => step_to(river.course, index).bounds())
  while boxes.size > 1 {
    pairs = List.filled_by(boxes.size.ceil_div(2), run => {
      boxes[2 * run].union(boxes[min(2 * run + 1, boxes.size - 1)])
    })

    levels.push(replace(edit boxes, pairs))
  }

  levels.push(boxes)
  Water { river, levels }
}

// The letters may reach one unit into the water, which is for rounding.
pub fn Water.is_beside(self, spine: [Point], height: Side) -> Bool {
  @is_clear_of(spine, max(2 * @river.half_width + height - 2, 0)) and @is_near(spine, height)
}

// Returns whether all of a spine is at least `gap` from the river's center line.
pub fn Water.is_clear_of(self, spine: [Point], gap: Halves) -> Bool {
  for joint in 1..spine.size {
    if @next_step_near(step_to(spine, joint), gap, start: 0) is not none { return false }
  }

  true
}

// Returns whether a name is close enough to be read as this river's.
pub fn Water.is_near(self, spine: [Point], height: Side) -> Bool {
  reach = 2 * (@river.half_width + 2 * height + 2)
  for joint in 1..spine.size {
    piece = step_to(spine, joint)
    var start = 0
    while @next_step_near(piece, reach + 1, start) is some(index) {
      if piece.is_within(reach, step_to(@river.course, index)) { return true }
      start = index + 1
    }
  }

  false
}

// Returns the first step from `start` on that's less than `gap` from a piece. It passes over each
// run whose box is clear of the piece, and tries the first half of one whose box isn't.
fn Water.next_step_near(self, piece: Segment, gap: Halves, start: Size) -> Size? {
  var at = start, level = @levels.size - 1
  while at < @river.course.size {
    if not piece.is_plainly_clear_of(@levels[level][at >> level], gap) {
      if level > 0 {
        level -= 1
        continue
      }

      if not piece.is_clear_of(step_to(@river.course, at), gap) { return at }
    }

    at = ((at >> level) + 1) << level
    level = at.trailing_zeros()
  }

  none
}
