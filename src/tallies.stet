// Measures how sixteen boxes overlap another, all at once.

import ./packed { Boxes, PackedBox, lanes }

// Totals for each lane, as in an `Overlap`.
pub data Tally { areas: [i32; lanes] = [0; lanes], stakes: [i32; lanes] = [0; lanes] }

// The wrapping operators spare each lane a guard. A product is only used where the boxes overlap,
// and `Neighbors.find` has checked that the totals then fit.
pub inline fn Tally.add(edit self, boxes: Boxes, other: PackedBox, stake: i32) {
  for k in 0..lanes {
    (left, right) = (max(boxes.left[k], other.left), min(boxes.right[k], other.right))
    (top, bottom) = (max(boxes.top[k], other.top), min(boxes.bottom[k], other.bottom))
    overlaps = (left < right) & (top < bottom)
    @areas[k] = if overlaps { @areas[k] +% (right -% left) *% (bottom -% top) } else { @areas[k] }
    @stakes[k] = if overlaps { @stakes[k] +% stake } else { @stakes[k] }
  }
}

// Takes away a part of the totals.
pub inline fn Tally.subtract(edit self, part: Tally) {
  for k in 0..lanes {
    (@areas[k], @stakes[k]) = (@areas[k] -% part.areas[k], @stakes[k] -% part.stakes[k])
  }
}
