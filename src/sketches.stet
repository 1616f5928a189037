// One position of a river's name while it's being worked out. It may move, but keeps its shape.

import ./features { Side }
import ./geometry { Point, Rect, bounds_of }
import ./positions { margin }
import ./rules { has_steps_of, is_beside_river }
import ./water { Water }

// `lift` is the move that took the spine from on top of the river to its bank.
pub data Sketch { spine: List<Point>, lift: Point, penalty: Int }

pub fn Sketch.new(on_the_river: [Point], lift: Point, penalty: Int) -> Sketch {
  claim keeps_steps(result.spine, on_the_river)

  Sketch { spine: moved(on_the_river, lift), lift, penalty }
}

pub spec fn keeps_steps(spine: [Point], original: [Point]) -> Bool {
  spine.size == original.size and every length: Int {
    if has_steps_of(original, length) { has_steps_of(spine, length) }
  }
}

fn moved(spine: [Point], shift: Point) -> List<Point> {
  claim keeps_steps(result, spine)

  spine.map(joint => joint.plus(shift))
}

// Returns a name that's too near its river or too far from it, lifted in the same direction to
// where it just has its margin.
//
// With no lift the name isn't too far, and with enough it's clear. This searches between those for
// a lift that's clear when one less isn't. Two such are under 1.5 apart, so it isn't too far
// either.
pub fn Sketch.moved_to_the_bank(self, water: Water, height: Side) -> Sketch {
  claim keeps_steps(result.spine, @spine)

  gap = 2 * (water.river.half_width + height.ceil_div(2) + margin(height))
  var too_short = -1, enough = @lift_size()
  while not water.is_clear_of(@with_lift(enough, height).spine, gap) {
    (too_short, enough) = (enough, 2 * enough)
  }

  while enough - too_short > 1 {
    middle = (too_short + enough) / 2
    if water.is_clear_of(@with_lift(middle, height).spine, gap) {
      enough = middle
    } else {
      too_short = middle
    }
  }

  @with_lift(enough, height)
}

// A lift is measured along its longer axis.
fn Sketch.lift_size(self) -> Int { max(@lift.x.abs(), @lift.y.abs()) }

// A name looks worse for each step that it takes away from the stretch that it follows.
fn Sketch.with_lift(self, size: Int, height: Side) -> Sketch {
  claim keeps_steps(result.spine, @spine)

  lift = Point { x: @lift.x * size / @lift_size(), y: @lift.y * size / @lift_size() }
  Sketch {
    spine: moved(@spine, lift.minus(@lift)),
    lift,
    penalty: @penalty + 100 * max(size - @lift_size(), 0) / height,
  }
}

// Returns the name after the shortest move that puts its boxes inside the frame. That's none if
// they can't fit, or if it's then not beside the river.
pub fn Sketch.slid_into(self, frame: Rect, water: Water, height: Side) -> Sketch? {
  claim if result is some(slid) {
    keeps_steps(slid.spine, @spine) and is_beside_river(slid.spine, water.river, height)
  }

  bounds = bounds_of(@spine).grown(height.ceil_div(2))
  shift = Point {
    x: way_in(bounds.left, bounds.right, frame.left, frame.right),
    y: way_in(bounds.top, bounds.bottom, frame.top, frame.bottom),
  }

  spine = moved(@spine, shift)
  if not (frame.contains(bounds.moved(shift)) and water.is_beside(spine, height)) { return none }
  Sketch { spine, lift: @lift.plus(shift), penalty: @penalty }
}

// Returns how far the span from `start` to `end` has to move to be between two edges.
fn way_in(start: Int, end: Int, low: Int, high: Int) -> Int {
  if start < low { low - start } else if end > high { high - end } else { 0 }
}
