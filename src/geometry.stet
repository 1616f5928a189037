// Points and upright boxes, in whole numbers. As on a screen, x grows to the right and y downward.

pub data Point { x: Int, y: Int }

// A box has its left and top edges, but not its right and bottom ones, so two boxes may touch
// without overlapping.
pub data Rect { left: Int, top: Int, right: Int, bottom: Int }

pub fn Rect.width(self) -> Int { @right - @left }
pub fn Rect.height(self) -> Int { @bottom - @top }

pub fn Rect.overlaps(self, other: Rect) -> Bool {
  // They overlap exactly when some point is in both.
  claim if result { @has(max(@left, other.left), max(@top, other.top)) }
  claim if result { other.has(max(@left, other.left), max(@top, other.top)) }
  claim every x: Int {
    every y: Int {
      if @has(x, y) and other.has(x, y) { result }
    }
  }

  max(@left, other.left) < min(@right, other.right)
    and max(@top, other.top) < min(@bottom, other.bottom)
}

spec fn Rect.has(self, x: Int, y: Int) -> Bool { @left <= x < @right and @top <= y < @bottom }
