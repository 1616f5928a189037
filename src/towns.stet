// Proposes sixteen positions around a town's dot.

import ./features { Radius, Side, Town, max_size }
import ./geometry { Point, Rect }
import ./positions { margin }
import ./rules { is_beside }

// Where a box lies along one axis: wholly before or after the dot, or level with it.
type Alignment = before | mostly_before | centered | mostly_after | after

// The order is the cartographer's usual one: right before left, and above before below.
pub table Spot | across: Alignment | down: Alignment | penalty: Int {
  upper_right  | :after            | :before         | 0
  high_right   | :after            | :mostly_before  | 20
  lower_right  | :after            | :after          | 40
  right        | :after            | :centered       | 50
  low_right    | :after            | :mostly_after   | 60
  upper_left   | :before           | :before         | 70
  high_left    | :before           | :mostly_before  | 90
  above        | :centered         | :before         | 100
  lower_left   | :before           | :after          | 110
  left         | :before           | :centered       | 120
  low_left     | :before           | :mostly_after   | 130
  below        | :centered         | :after          | 140
  above_right  | :mostly_after     | :before         | 150
  above_left   | :mostly_before    | :before         | 160
  below_right  | :mostly_after     | :after          | 170
  below_left   | :mostly_before    | :after          | 180
}

// Returns where the name would go, measured from the center of the dot.
pub fn Spot.box(self, radius: Radius, width: Side, height: Side) -> Rect {
  claim -3 * max_size <= min(result.left, result.top)
    and max(result.left, result.top) <= 2 * max_size
  claim is_beside(result, Town { center: Point { x: 0, y: 0 }, radius }, width, height)

  clearance = radius + margin(height)

  // A corner that's 5/7 of the clearance away on each axis is just over the clearance away in all.
  diagonal = (clearance * 5).ceil_div(7)

  gap = if @across.is_outside() and @down.is_outside() { diagonal } else { clearance }
  (left, top) = (@across.start(width, gap), @down.start(height, gap))
  Rect { left, top, right: left + width, bottom: top + height }
}

fn Alignment.is_outside(self) -> Bool { self is :before | :after }

// Returns where a box of this size starts, measured from the center of the dot.
fn Alignment.start(self, size: Side, gap: Size) -> Int {
  match self {
    :before => -gap - size
    :mostly_before => -(size * 3 / 4)
    :centered => -(size / 2)
    :mostly_after => -(size / 4)
    :after => gap
  }
}
