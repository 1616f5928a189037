// Boxes whose edges are 32-bit numbers, as the limits on features allow, so that they suit vectors.

import masks
import ./geometry { Rect }

// How many boxes are measured at once.
pub const lanes = 16

pub type Lane = masks.Lane16

pub data PackedBox { left: i32, top: i32, right: i32, bottom: i32 }

// This is inside out, so it overlaps nothing, and adds nothing to a union.
pub const nowhere = PackedBox {
  left: i32.max_value(),
  top: i32.max_value(),
  right: i32.min_value(),
  bottom: i32.min_value(),
}

// A box in each lane.
pub data Boxes {
  left: [i32; lanes] = [nowhere.left; lanes],
  top: [i32; lanes] = [nowhere.top; lanes],
  right: [i32; lanes] = [nowhere.right; lanes],
  bottom: [i32; lanes] = [nowhere.bottom; lanes],
}

pub inline fn pack(box: Rect) -> PackedBox {
  PackedBox {
    left: i32(box.left),
    top: i32(box.top),
    right: i32(box.right),
    bottom: i32(box.bottom),
  }
}

pub fn pack_around(boxes: [Rect]) -> PackedBox {
  var bounds = nowhere
  for box in boxes { bounds = bounds.union(pack(box)) }
  bounds
}

pub inline fn PackedBox.rect(self) -> Rect {
  Rect { left: @left, top: @top, right: @right, bottom: @bottom }
}

pub inline fn PackedBox.moved(self, x: i32, y: i32) -> PackedBox {
  PackedBox { left: @left + x, top: @top + y, right: @right + x, bottom: @bottom + y }
}

pub inline fn PackedBox.area(self) -> Int { max(@rect().width(), 0) * max(@rect().height(), 0) }

pub inline fn PackedBox.union(self, other: PackedBox) -> PackedBox {
  PackedBox {
    left: min(@left, other.left),
    top: min(@top, other.top),
    right: max(@right, other.right),
    bottom: max(@bottom, other.bottom),
  }
}

// Returns a mask of the lanes that overlap a box. Each that isn't `nowhere` must have some area.
pub inline fn Boxes.overlapping(self, box: PackedBox) -> u64 {
  masks.bitmask_x16(k => {
    (@left[k] < box.right)
      & (box.left < @right[k])
      & (@top[k] < box.bottom)
      & (box.top < @bottom[k])
  })
}

pub inline fn Boxes.get(self, lane: Lane) -> PackedBox {
  PackedBox { left: @left[lane], top: @top[lane], right: @right[lane], bottom: @bottom[lane] }
}

pub inline fn Boxes.set(edit self, lane: Lane, box: PackedBox) {
  (@left[lane], @top[lane], @right[lane], @bottom[lane]) =
    (box.left, box.top, box.right, box.bottom)
}

// Returns the smallest box that holds them all.
pub inline fn Boxes.bounds(self) -> PackedBox {
  var left = nowhere.left, top = nowhere.top, right = nowhere.right, bottom = nowhere.bottom
  for k in 0..lanes {
    (left, top) = (min(left, @left[k]), min(top, @top[k]))
    (right, bottom) = (max(right, @right[k]), max(bottom, @bottom[k]))
  }

  PackedBox { left, top, right, bottom }
}

// Returns a mask of the first `count` bits.
pub inline fn first_bits(count: masks.Lane64) -> u64 { (u64(1) << count) - 1 }

// Visits the bits that are set, from the lowest up.
pub inline fn each_bit(mask: u64, visit: fn(masks.Lane64)) {
  var rest = mask
  while rest != 0 {
    visit(masks.first_set_bit(rest))
    rest = masks.clear_first_set_bit(rest)
  }
}

// Moves the lanes in a mask to the front. The rest repeat the first of them.
pub inline fn gather<T: Plain>(items: [T; lanes], mask: u64) -> [T; lanes] {
  if mask == 0 { return items }
  var gathered = [items[masks.first_set_bit(mask)]; lanes], count = 0
  each_bit(mask, lane => {
    gathered[count] = items[lane]
    count += 1
  })

  gathered
}
