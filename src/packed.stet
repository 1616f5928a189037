// Boxes whose edges are 32-bit numbers, as the limits on features allow, so that they suit vectors.

import ./geometry { Rect }

// How many boxes are measured at once.
pub const lanes = 16

pub data PackedBox { left: i32, top: i32, right: i32, bottom: i32 }

pub inline fn pack(box: Rect) -> PackedBox {
  PackedBox {
    left: i32(box.left),
    top: i32(box.top),
    right: i32(box.right),
    bottom: i32(box.bottom),
  }
}

pub inline fn PackedBox.rect(self) -> Rect {
  Rect { left: @left, top: @top, right: @right, bottom: @bottom }
}
