// Measures how sixteen boxes overlap another, all at once.

import ./packed { Boxes, Lane, PackedBox, lanes }
import ./scores { shared_area, stake_in }

// Totals for each lane, as in an `Overlap`.
pub data Tally { areas: [i32; lanes] = [0; lanes], stakes: [i32; lanes] = [0; lanes] }

// A lane has gained just this much since `before`, unless the totals are too large for it.
pub spec fn Tally.has_gained(self, before: Tally, lane: Lane, area: Int, stakes: Int) -> Bool {
  is_sum(@areas[lane], before.areas[lane], area)
    and is_sum(@stakes[lane], before.stakes[lane], stakes)
}

spec fn is_sum(total: Int, before: Int, gain: Int) -> Bool {
  before < 0 or before + gain >= 1 << 31 or total == before + gain
}

// The wrapping operators spare each lane a guard. A product is only used where the boxes overlap,
// and `Neighbors.find` has checked that the totals then fit.
pub inline fn Tally.add(edit self, boxes: Boxes, other: PackedBox, stake: u16) {
  claim every k in 0..lanes {
    @has_gained(old self, k, shared_area(boxes.get(k), other), stake_in(boxes.get(k), other, stake))
  }

  for k in 0..lanes {
    (left, right) = (max(boxes.left[k], other.left), min(boxes.right[k], other.right))
    (top, bottom) = (max(boxes.top[k], other.top), min(boxes.bottom[k], other.bottom))
    overlaps = (left < right) & (top < bottom)
    @areas[k] = if overlaps { @areas[k] +% (right -% left) *% (bottom -% top) } else { @areas[k] }
    @stakes[k] = if overlaps { @stakes[k] +% i32(stake) } else { @stakes[k] }
  }
}

// Takes away a part of the totals.
pub inline fn Tally.subtract(edit self, part: Tally) {
  for k in 0..lanes {
    (@areas[k], @stakes[k]) = (@areas[k] -% part.areas[k], @stakes[k] -% part.stakes[k])
  }
}
