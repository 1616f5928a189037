// The positions of one river's name, packed so that a position's boxes fill the lanes of a vector.

import ./geometry { Point }
import ./packed { PackedBox, lanes }
import ./positions { Position }

// Each position has a spine of `pieces + 1` joints, and a box that reaches `padding` beyond each
// piece. `xs` and `ys` have one spine after another, and then `lanes` zeros, so that a whole vector
// can be loaded from any joint.
pub type Spines {
  pub readonly pieces: Int where 1 <= it <= lanes,
  padding: i32,
  xs: List<i32>,
  ys: List<i32>,
  pub penalties: List<u16> = [],
}

// There's room for `capacity` positions.
pub fn Spines.new(pieces: Int, padding: Int, capacity: Size) -> Spines {
  room = capacity * (pieces + 1) + lanes
  var spines = Spines {
    pieces,
    padding: i32(padding),
    xs: List.filled(room, 0),
    ys: List.filled(room, 0),
  }

  spines.penalties.reserve(capacity)
  spines
}

pub fn Spines.count(self) -> Size { @penalties.size }

// Adds a position whose spine is `joints`, moved by `shift`.
pub fn Spines.push(edit self, joints: [Point], shift: Point, penalty: Int) {
  require joints.size == @pieces + 1

  first = @count() * joints.size
  for i, joint in joints {
    @xs[first + i] = i32(joint.x + shift.x)
    @ys[first + i] = i32(joint.y + shift.y)
  }

  @penalties.push(u16(penalty))
}

pub inline fn Spines.joint(self, position: Size, index: Size) -> Point {
  at = position * (@pieces + 1) + index
  Point { x: @xs[at], y: @ys[at] }
}

pub inline fn Spines.box(self, position: Size, piece: Size) -> PackedBox {
  at = position * (@pieces + 1) + piece
  PackedBox {
    left: min(@xs[at], @xs[at + 1]) - @padding,
    top: min(@ys[at], @ys[at + 1]) - @padding,
    right: max(@xs[at], @xs[at + 1]) + @padding,
    bottom: max(@ys[at], @ys[at + 1]) + @padding,
  }
}

pub fn Spines.position(self, position: Size) -> Position {
  Position {
    boxes: List.filled_by(@pieces, piece => @box(position, piece).rect()),
    spine: List.filled_by(@pieces + 1, index => @joint(position, index)),
  }
}
