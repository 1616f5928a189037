// Points and upright boxes, in whole numbers. As on a screen, x grows to the right and y downward.

pub data Point { x: Int, y: Int }

Point is Ordered

// A point also serves as a vector. The math on them is internal, since it only fits an Int for
// numbers within the limits on features.
internal fn Point.plus(self, other: Point) -> Point { Point { x: @x + other.x, y: @y + other.y } }
internal fn Point.minus(self, other: Point) -> Point { Point { x: @x - other.x, y: @y - other.y } }
internal fn Point.dot(self, other: Point) -> Int { @x * other.x + @y * other.y }

// This is positive if `other` points clockwise of this vector, as seen on a screen.
internal fn Point.cross(self, other: Point) -> Int { @x * other.y - @y * other.x }

// The length is rounded down.
internal fn Point.length(self) -> Int { @dot(self).isqrt() }

// Returns the point that's `part / whole` of the way to `end`.
internal fn Point.toward(self, end: Point, part: Int, whole: Int) -> Point {
  Point { x: @x + (end.x - @x) * part / whole, y: @y + (end.y - @y) * part / whole }
}

// Returns a vector in nearly the same direction, at least `length` long and less than 1 longer.
internal fn Point.with_length(self, length: Int) -> Point {
  require self != Point { x: 0, y: 0 }, length >= 1
  claim result.x * result.x + result.y * result.y >= length * length

  // A short vector is magnified, so that rounding its length doesn't turn it.
  long = max(@x.abs(), @y.abs())
  zoom = (1 << 24).ceil_div(long)
  short = min(@x.abs(), @y.abs()) * zoom
  own_length = Point { x: long * zoom, y: short }.length()

  minor = (short * length + own_length / 2) / own_length
  major = if minor == length { 0 } else { (length * length - minor * minor - 1).isqrt() + 1 }
  (x, y) = if @x.abs() == long { (major, minor) } else { (minor, major) }
  Point { x: x * @x.sign(), y: y * @y.sign() }
}

// Returns a key that sorts most nearby points together, by interleaving their coordinates' bits.
internal fn Point.z_order(self) -> Int { Int(spread_bits(@x) | (spread_bits(@y) << 1)) }

fn spread_bits(coordinate: Int) -> u64 {
  var bits = u64(coordinate + (1 << 30))
  bits = (bits | (bits << 16)) & 0x0000_ffff_0000_ffff
  bits = (bits | (bits << 8)) & 0x00ff_00ff_00ff_00ff
  bits = (bits | (bits << 4)) & 0x0f0f_0f0f_0f0f_0f0f
  bits = (bits | (bits << 2)) & 0x3333_3333_3333_3333
  (bits | (bits << 1)) & 0x5555_5555_5555_5555
}

// A box has its left and top edges, but not its right and bottom ones, so two boxes may touch
// without overlapping.
pub data Rect { left: Int, top: Int, right: Int, bottom: Int }

Rect is Ordered

// Returns the smallest box that reaches `padding` beyond both points on every side.
pub fn box_around(a: Point, b: Point, padding: Int) -> Rect {
  Rect {
    left: min(a.x, b.x) - padding,
    top: min(a.y, b.y) - padding,
    right: max(a.x, b.x) + padding,
    bottom: max(a.y, b.y) + padding,
  }
}

// Returns the smallest box that reaches all the points.
pub fn bounds_of(points: [Point]) -> Rect {
  claim every point in points { result.reaches(point) }

  var bounds = box_around(points[0], points[0], 0)
  for point in points { bounds = bounds.union(box_around(point, point, 0)) }
  bounds
}

pub fn Rect.width(self) -> Int { @right - @left }
pub fn Rect.height(self) -> Int { @bottom - @top }

// Returns the smallest box that holds both.
internal fn Rect.union(self, other: Rect) -> Rect {
  Rect {
    left: min(@left, other.left),
    top: min(@top, other.top),
    right: max(@right, other.right),
    bottom: max(@bottom, other.bottom),
  }
}

internal fn Rect.moved(self, shift: Point) -> Rect {
  Rect {
    left: @left + shift.x,
    top: @top + shift.y,
    right: @right + shift.x,
    bottom: @bottom + shift.y,
  }
}

internal fn Rect.grown(self, padding: Int) -> Rect {
  box_around(Point { x: @left, y: @top }, Point { x: @right, y: @bottom }, padding)
}

// A point on any of the four edges counts.
internal fn Rect.reaches(self, point: Point) -> Bool {
  @left <= point.x <= @right and @top <= point.y <= @bottom
}

internal fn Rect.contains(self, other: Rect) -> Bool {
  @left <= other.left and @top <= other.top and other.right <= @right and other.bottom <= @bottom
}

pub fn Rect.overlaps(self, other: Rect) -> Bool {
  // They overlap exactly when some point is in both.
  claim if result { @has(max(@left, other.left), max(@top, other.top)) }
  claim if result { other.has(max(@left, other.left), max(@top, other.top)) }
  claim every x: Int {
    every y: Int {
      if @has(x, y) and other.has(x, y) { result }
    }
  }

  max(@left, other.left) < min(@right, other.right)
    and max(@top, other.top) < min(@bottom, other.bottom)
}

spec fn Rect.has(self, x: Int, y: Int) -> Bool { @left <= x < @right and @top <= y < @bottom }
