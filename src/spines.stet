// The positions of one river's name, packed so that a position's boxes fill the lanes of a vector.

import ./features { River, Side, max_coordinate, max_size }
import ./geometry { Point, Rect }
import ./packed { Boxes, PackedBox, each_bit, lanes, nowhere }
import ./positions { Choice, Position }
import ./rules { has_room_along, has_steps_of, is_as_long_as, is_beside_river, is_inside }
import ./scores { area_of }

pub type PieceCount = Int where 1 <= it <= lanes

// A name may lie beyond its river, but not by nearly this much.
type Ordinate = i32 where -2 * max_coordinate <= it <= 2 * max_coordinate
type Padding = i32 where 1 <= it <= max_size

// Each position has a spine of `pieces + 1` joints, and a box that reaches `padding` beyond each
// piece. `xs` and `ys` have one spine after another, and then `lanes` spare items, so that a whole
// vector can be loaded from any joint.
//
// `height` is that of the letters, and `bounds` has a box around each position. `total_area` is
// the sum of the areas of all their boxes, and `largest_area` is that of the largest box.
pub type Spines {
  pub readonly pieces: PieceCount,
  pub readonly height: Side,
  padding: Padding,
  xs: List<Ordinate>,
  ys: List<Ordinate>,
  pub readonly bounds: List<PackedBox> = [],
  pub readonly total_area: Int = 0,
  pub readonly largest_area: Size = 0,
  pub penalties: List<u16> = [],
} where xs.size == ys.size
  claim 2 * @padding >= @height
  claim @bounds.size * (@pieces + 1) <= @xs.size
  claim every position, bounds in @bounds {
    every piece in 0..@pieces {
      box = piece_box(@xs, @ys, @padding, position * (@pieces + 1) + piece)
      bounds.rect().contains(box.rect()) and area_of(box) <= @largest_area
    }
  }

// There's room for `capacity` positions.
pub fn Spines.new(pieces: PieceCount, height: Side, capacity: Choice) -> Spines {
  claim result.count() == 0 and result.pieces == pieces and result.height == height

  room = Int(capacity) * (pieces + 1) + lanes
  var spines = Spines {
    pieces,
    height,
    padding: i32(height.ceil_div(2)),
    xs: List.filled(room, 0),
    ys: List.filled(room, 0),
  }

  spines.bounds.reserve(capacity)
  spines.penalties.reserve(capacity)
  spines
}

pub fn Spines.count(self) -> Size { @bounds.size }

// Each position has room for a name of this size, and is beside the river and inside the frame.
pub spec fn Spines.serve(self, river: River, width: Int, height: Int, frame: Rect?) -> Bool {
  @height == height and @suit(width.ceil_div(@pieces), frame) and @are_beside(river)
}

pub spec fn Spines.are_beside(self, river: River) -> Bool {
  every position in 0..@count() { is_beside_river(@exact_spine(position), river, @height) }
}

pub spec fn Spines.exact_spine(self, position: Int) -> [Point] {
  range_list(0, @pieces + 1).map(index => {
    at = position * (@pieces + 1) + index
    Point { x: @xs.get(at) else 0, y: @ys.get(at) else 0 }
  })
}

// Each piece of each spine is at least `step` long, and has its box inside the frame.
pub spec fn Spines.suit(self, step: Int, frame: Rect?) -> Bool {
  @count() * (@pieces + 1) <= @xs.size and every position in 0..@count() {
    every at in position * (@pieces + 1)..position * (@pieces + 1) + @pieces {
      @piece_suits(at, step, frame)
    }
  }
}

spec fn Spines.piece_suits(self, at: Int, step: Int, frame: Rect?) -> Bool {
  0 <= at < @xs.size - 1
    and is_as_long_as(@xs[at + 1] - @xs[at], @ys[at + 1] - @ys[at], step)
    and is_inside(@box_from(at).rect(), frame)
}

pub spec fn Spines.exact_box(self, position: Int, piece: Int) -> PackedBox {
  @box_from(position * (@pieces + 1) + piece)
}

spec fn Spines.box_from(self, at: Int) -> PackedBox { piece_box(@xs, @ys, @padding, at) }

// Returns the box around the piece that starts at a joint.
spec fn piece_box(xs: [Ordinate], ys: [Ordinate], padding: Padding, at: Int) -> PackedBox {
  if not (0 <= at < min(xs.size, ys.size) - 1) { return nowhere }
  PackedBox {
    left: min(xs[at], xs[at + 1]) - padding,
    top: min(ys[at], ys[at + 1]) - padding,
    right: max(xs[at], xs[at + 1]) + padding,
    bottom: max(ys[at], ys[at + 1]) + padding,
  }
}

// Adds a position whose spine is `joints`, unless it would cross the frame.
pub fn Spines.offer(edit self, joints: [Point], penalty: u16, frame: Rect?) {
  require joints.size == @pieces + 1
  claim @pieces == old @pieces and @height == old @height
  claim if frame is none { @count() == (old self).count() + 1 }
  claim every step: Int {
    if (old self).suit(step, frame) and has_steps_of(joints, step) { @suit(step, frame) }
  }

  claim every river: River {
    if (old self).are_beside(river) and is_beside_river(joints, river, @height) {
      @are_beside(river)
    }
  }

  first = @count() * joints.size
  for i, joint in joints {
    invariant i == 0 or first + i <= @xs.size

    @xs[first + i] = Ordinate(joint.x)
    @ys[first + i] = Ordinate(joint.y)
  }

  var bounds = nowhere, area = 0, largest: Size = @largest_area
  for piece in 0..@pieces {
    invariant largest >= @largest_area
    invariant every at in first..first + piece {
      bounds.rect().contains(@box_from(at).rect()) and area_of(@box_from(at)) <= largest
    }

    box = @box(@count(), piece)
    (bounds, area, largest) = (bounds.union(box), area + box.area(), max(largest, box.area()))
  }

  if frame is some(page) and not page.contains(bounds.rect()) { return }
  @bounds.push(bounds)
  @total_area += area
  @largest_area = largest
  @penalties.push(penalty)
}

// Returns just the positions in a mask.
pub fn Spines.narrowed(self, positions: u64) -> Spines {
  var spines = Spines.new(@pieces, @height, capacity: u8(positions.count_ones()))
  each_bit(positions, position => {
    joints = List.filled_by(@pieces + 1, index => @joint(position, index))
    spines.offer(joints, @penalties[position], frame: none)
  })

  spines
}

pub inline fn Spines.joint(self, position: Size, index: Size) -> Point {
  at = position * (@pieces + 1) + index
  Point { x: @xs[at], y: @ys[at] }
}

pub inline fn Spines.box(self, position: Size, piece: Size) -> PackedBox {
  at = position * (@pieces + 1) + piece
  PackedBox {
    left: min(@xs[at], @xs[at + 1]) - @padding,
    top: min(@ys[at], @ys[at + 1]) - @padding,
    right: max(@xs[at], @xs[at + 1]) + @padding,
    bottom: max(@ys[at], @ys[at + 1]) + @padding,
  }
}

// The lanes after the last piece are `nowhere`.
pub inline fn Spines.boxes(self, position: Size) -> Boxes {
  claim every k in 0..lanes {
    result.get(k) == if k < @pieces { @exact_box(position, k) } else { nowhere }
  }

  at = position * (@pieces + 1)
  (xs, ys) = (@xs[at..at + lanes + 1], @ys[at..at + lanes + 1])
  pieces = i32(@pieces)
  var boxes = Boxes {}
  for k in 0..lanes {
    (left, right) = (min(xs[k], xs[k + 1]) - @padding, max(xs[k], xs[k + 1]) + @padding)
    (top, bottom) = (min(ys[k], ys[k + 1]) - @padding, max(ys[k], ys[k + 1]) + @padding)
    is_used = i32(k) < pieces
    boxes.left[k] = if is_used { left } else { nowhere.left }
    boxes.top[k] = if is_used { top } else { nowhere.top }
    boxes.right[k] = if is_used { right } else { nowhere.right }
    boxes.bottom[k] = if is_used { bottom } else { nowhere.bottom }
  }

  boxes
}

pub fn Spines.position(self, position: Size) -> Position {
  claim result.spine is some(spine) and spine == @exact_spine(position)
  claim every width: Int {
    every frame: Rect? {
      if position < @count() and @suit(width.ceil_div(@pieces), frame) {
        has_room_along(result, width, @height)
          and every box in result.boxes { is_inside(box, frame) }
      }
    }
  }

  Position {
    boxes: List.filled_by(@pieces, piece => @box(position, piece).rect()),
    spine: List.filled_by(@pieces + 1, index => @joint(position, index)),
  }
}
