// Tells whether a line of ink touches a box, or the strip that a river's letters fill.

import masks
import ./features { Coordinate, max_size }
import ./geometry { Point, Rect, box_around }
import ./packed { Boxes, Lane, PackedBox, each_bit, lanes }
import ./spines { Spines }

type Reach = i32 where 0 <= it <= max_size

// A line that reaches `reach` to each side. A dot is one whose ends are the same.
pub data Stroke {
  from_x: Coordinate,
  from_y: Coordinate,
  to_x: Coordinate,
  to_y: Coordinate,
  reach: Reach,
}

// Even a hairline has some ink.
pub inline fn Stroke.new(from: Point, to: Point, radius: Int) -> Stroke {
  Stroke {
    from_x: Coordinate(from.x),
    from_y: Coordinate(from.y),
    to_x: Coordinate(to.x),
    to_y: Coordinate(to.y),
    reach: Reach(max(radius, 1)),
  }
}

pub inline fn Stroke.from(self) -> Point { Point { x: @from_x, y: @from_y } }
pub inline fn Stroke.to(self) -> Point { Point { x: @to_x, y: @to_y } }

pub inline fn Stroke.bounds(self) -> PackedBox {
  PackedBox {
    left: min(@from_x, @to_x) - @reach,
    top: min(@from_y, @to_y) - @reach,
    right: max(@from_x, @to_x) + @reach,
    bottom: max(@from_y, @to_y) + @reach,
  }
}

// Returns a mask of the boxes that the stroke touches, out of those in `wanted`.
pub inline fn Stroke.touched(self, boxes: Boxes, wanted: u64) -> u64 {
  var touched = wanted & @may_touch(boxes)
  if @from() == @to() { return touched }
  each_bit(touched, k => {
    if not line_touches(@from(), @to(), @reach, boxes.get(Lane(k)).rect()) {
      touched ^= u64(1) << k
    }
  })

  touched
}

// This is exact for a dot. For a line it lets through some boxes that are only near an end.
inline fn Stroke.may_touch(self, boxes: Boxes) -> u64 {
  var near = boxes.overlapping(@bounds())
  if near == 0 { return 0 }
  near &= masks.bitmask_x16(k => {
    x = gap(boxes.left[k], boxes.right[k], min(@from_x, @to_x), max(@from_x, @to_x))
    y = gap(boxes.top[k], boxes.bottom[k], min(@from_y, @to_y), max(@from_y, @to_y))
    x * x < Int(@reach) * @reach - y * y
  })

  if near == 0 or @from() == @to() { return near }

  // The line misses a box if all four corners are well to one side of it.
  (line_x, line_y) = (offset(@to_x, @from_x), offset(@to_y, @from_y))
  edge = @reach * (Point { x: line_x, y: line_y }.length() + 1)
  near & masks.bitmask_x16(k => {
    (upper, lower) =
      (line_x * offset(boxes.top[k], @from_y), line_x * offset(boxes.bottom[k], @from_y))
    (left, right) =
      (line_y * offset(boxes.left[k], @from_x), line_y * offset(boxes.right[k], @from_x))
    (max(upper, lower) - min(left, right) > -edge) & (min(upper, lower) - max(left, right) < edge)
  })
}

// Returns how far a box's span is from a stroke's along one axis, with either sign.
inline fn gap(start: i32, end: i32, low: i32, high: i32) -> Int {
  edge = max(start, min(low, end))
  offset(edge, max(low, min(edge, high)))
}

// Within the limits on features, any two coordinates differ by less than 2^31. So this only wraps
// in a lane that's not in use.
inline fn offset(coordinate: i32, origin: i32) -> Int { coordinate -% origin }

// The pieces of one spine. Piece k goes from (`x`, `y`) along its axis. Its `length` is rounded up.
// `height` is that of the letters.
pub type Strips {
  x: [i32; lanes] = [0; lanes],
  y: [i32; lanes] = [0; lanes],
  axis_x: [i32; lanes] = [0; lanes],
  axis_y: [i32; lanes] = [0; lanes],
  length: [i32; lanes] = [0; lanes],
  height: Reach,
}

pub inline fn Strips.new(spines: Spines, position: Size) -> Strips {
  var strips = Strips { height: i32(spines.height) }
  for k in 0..spines.pieces {
    start = spines.joint(position, k)
    axis = spines.joint(position, k + 1).minus(start)
    (strips.x[k], strips.y[k]) = (i32(start.x), i32(start.y))
    (strips.axis_x[k], strips.axis_y[k]) = (i32(axis.x), i32(axis.y))
    strips.length[k] = i32((axis.dot(axis) - 1).isqrt() + 1)
  }

  strips
}

// Returns whether a stroke touches any strip. `boxes` are those around them.
pub inline fn Strips.are_touched(self, boxes: Boxes, stroke: Stroke) -> Bool {
  level = boxes.overlapping(stroke.bounds()) & @level_with(stroke)
  if level == 0 { return false }

  var is_touched = false
  each_bit(level & stroke.may_touch(boxes), piece => {
    is_touched = is_touched or @is_touched(piece, stroke)
  })

  is_touched
}

// Returns a mask of the strips that a stroke isn't wholly above or below.
inline fn Strips.level_with(self, stroke: Stroke) -> u64 {
  reach = @height.ceil_div(2) + stroke.reach
  masks.bitmask_x16(k => {
    (axis_x, axis_y, length) = (Int(@axis_x[k]), Int(@axis_y[k]), Int(@length[k]))
    from = axis_x * offset(stroke.from_y, @y[k]) - axis_y * offset(stroke.from_x, @x[k])
    to = axis_x * offset(stroke.to_y, @y[k]) - axis_y * offset(stroke.to_x, @x[k])
    (max(from, to) > -reach * length) & (min(from, to) < reach * length)
  })
}

// A stroke that's been turned is measured in this many parts of a unit.
const fineness = 16

// Turns the stroke so that the strip becomes an upright box. Rounding moves it by less than one
// part, which comes off its reach, so that a stroke that misses the strip never counts.
fn Strips.is_touched(self, piece: Lane, stroke: Stroke) -> Bool {
  axis = Point { x: @axis_x[piece], y: @axis_y[piece] }
  start = Point { x: @x[piece], y: @y[piece] }
  from = seen_along(stroke.from().minus(start), axis)
  to = seen_along(stroke.to().minus(start), axis)
  half = fineness / 2 * @height
  length = (fineness * fineness * axis.dot(axis)).isqrt()
  strip = Rect { left: 0, top: -half, right: length, bottom: half }
  line_touches(from, to, fineness * stroke.reach - 1, strip)
}

// These floats are the same on every machine. Each operation, even the root, has one right answer
// under IEEE 754, and Stet never fuses two into one. A sine or a logarithm wouldn't be safe.
inline fn seen_along(point: Point, axis: Point) -> Point {
  scale = F64(fineness) / F64(axis.dot(axis)).sqrt()
  Point { x: nearest(F64(axis.dot(point)) * scale), y: nearest(F64(axis.cross(point)) * scale) }
}

inline fn nearest(number: F64) -> Int { number.round().to_int() else panic("an axis has a length") }

// Returns whether a line comes nearer to a box than `reach`, exactly. Unless it crosses the box,
// that's at one of its own ends or at one of the box's corners.
//
// segments.stet can't do this job. It measures between two lines, for the proof that a name is
// beside its own river, and its products only fit in the map's own units. This measures to a solid
// box, at any `fineness`, and only decides a penalty.
fn line_touches(from: Point, to: Point, reach: Int, box: Rect) -> Bool {
  if not box_around(from, to, reach).overlaps(box) { return false }
  if point_touches(from, reach, box) or point_touches(to, reach, box) { return true }

  line = to.minus(from)
  square = i128(line.x) * line.x + i128(line.y) * line.y
  var has_left = false, has_right = false
  for x in [box.left - from.x, box.right - from.x] {
    for y in [box.top - from.y, box.bottom - from.y] {
      (along, aside) = (i128(line.x) * x + i128(line.y) * y, i128(line.x) * y - i128(line.y) * x)

      // The rough test of `aside` keeps its square within 128 bits.
      is_close = 0 < along < square and aside.abs() < reach * (line.x.abs() + line.y.abs())
      if is_close and aside * aside < square * (reach * reach) { return true }
      (has_left, has_right) = (has_left or aside < 0, has_right or aside > 0)
    }
  }

  has_left and has_right and box_around(from, to, 1).overlaps(box)
}

inline fn point_touches(point: Point, reach: Int, box: Rect) -> Bool {
  across = max(max(box.left - point.x, point.x - box.right), 0)
  down = max(max(box.top - point.y, point.y - box.bottom), 0)
  max(across, down) < reach and across * across + down * down < reach * reach
}
