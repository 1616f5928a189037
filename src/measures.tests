// Measures in floats, to be independent of the package's own geometry.

import ./geometry { Point, Rect }

// Returns how far a point is from the line between two others.
pub fn distance(point: Point, a: Point, b: Point) -> F64 {
  (dx, dy) = (F64(b.x - a.x), F64(b.y - a.y))
  (px, py) = (F64(point.x - a.x), F64(point.y - a.y))
  along = if a == b { 0.0 } else { ((px * dx + py * dy) / (dx * dx + dy * dy)).clamp(0.0, 1.0) }
  (px - along * dx).hypot(py - along * dy)
}

pub fn distance_to(point: Point, path: [Point]) -> F64 {
  var least = F64.infinity()
  for i, end in path {
    least = min(least, distance(point, path[max(i - 1, 0)], end))
  }

  least
}

pub fn distance_between(path: [Point], other: [Point]) -> F64 {
  for i in 1..path.size {
    for j in 1..other.size {
      (a, b, c, d) = (path[i - 1], path[i], other[j - 1], other[j])
      if side(a, b, c) * side(a, b, d) < 0 and side(c, d, a) * side(c, d, b) < 0 { return 0.0 }
    }
  }

  var least = F64.infinity()
  for point in path { least = min(least, distance_to(point, other)) }
  for point in other { least = min(least, distance_to(point, path)) }
  least
}

pub fn distance_to_box(course: [Point], box: Rect) -> F64 {
  if box.left <= course[0].x <= box.right and box.top <= course[0].y <= box.bottom { return 0.0 }
  (xs, ys) =
    ([box.left, box.right, box.right, box.left], [box.top, box.top, box.bottom, box.bottom])
  distance_between(course, List.filled_by(5, i => Point { x: xs[i % 4], y: ys[i % 4] }))
}

pub fn length_of(path: [Point]) -> F64 {
  var length = 0.0
  for i in 1..path.size { length += distance(path[i - 1], path[i], path[i]) }
  length
}

fn side(a: Point, b: Point, point: Point) -> Int {
  ((b.x - a.x) * (point.y - a.y) - (b.y - a.y) * (point.x - a.x)).sign()
}
