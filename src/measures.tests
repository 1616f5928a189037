// Measures in floats, to be independent of the package's own geometry.

import ./geometry { Point, Rect }
import ./positions { Position }

// Returns how far a point is from the line between two others.
pub fn distance(point: Point, a: Point, b: Point) -> F64 {
  (dx, dy) = (F64(b.x - a.x), F64(b.y - a.y))
  (px, py) = (F64(point.x - a.x), F64(point.y - a.y))
  along = if a == b { 0.0 } else { ((px * dx + py * dy) / (dx * dx + dy * dy)).clamp(0.0, 1.0) }
  (px - along * dx).hypot(py - along * dy)
}

pub fn distance_to(point: Point, path: [Point]) -> F64 {
  var least = F64.infinity()
  for i, end in path {
    least = min(least, distance(point, path[max(i - 1, 0)], end))
  }

  least
}

pub fn distance_between(path: [Point], other: [Point]) -> F64 {
  for i in 1..path.size {
    for j in 1..other.size {
      (a, b, c, d) = (path[i - 1], path[i], other[j - 1], other[j])
      if side(a, b, c) * side(a, b, d) < 0 and side(c, d, a) * side(c, d, b) < 0 { return 0.0 }
    }
  }

  var least = F64.infinity()
  for point in path { least = min(least, distance_to(point, other)) }
  for point in other { least = min(least, distance_to(point, path)) }
  least
}

// Returns how far a course is from a town's box, or from the letters of a river's name.
pub fn distance_to_name(course: [Point], position: Position, height: Int) -> F64 {
  match position.spine {
    some(spine) => distance_to_letters(course, spine, height)
    none => distance_to_box(course, position.boxes[0])
  }
}

pub fn distance_to_box(course: [Point], box: Rect) -> F64 {
  if box.left <= course[0].x <= box.right and box.top <= course[0].y <= box.bottom { return 0.0 }
  (xs, ys) =
    ([box.left, box.right, box.right, box.left], [box.top, box.top, box.bottom, box.bottom])
  distance_between(course, List.filled_by(5, i => Point { x: xs[i % 4], y: ys[i % 4] }))
}

// A river's letters fill a strip along each piece of the spine, as high as the name.
pub fn distance_to_letters(course: [Point], spine: [Point], height: Int) -> F64 {
  var least = F64.infinity()
  for i in 1..spine.size {
    (start, axis) = (spine[i - 1], spine[i].minus(spine[i - 1]))
    length = F64(axis.x).hypot(F64(axis.y))
    turned = course.map(point => {
      (F64(axis.dot(point.minus(start))) / length, F64(axis.cross(point.minus(start))) / length)
    })

    for j, to in turned {
      (from, half) = (turned[max(j - 1, 0)], F64(height) / 2.0)
      if min(from.0, to.0) - length > least or -max(from.0, to.0) > least { continue }
      least = min(least, distance_to_strip(from, to, length, half))
    }
  }

  least
}

// The strip runs right from the origin, and reaches `half` up and down. The line is nearest to it
// at an end, where it crosses the line of an edge, or abreast of a corner.
fn distance_to_strip(from: (F64, F64), to: (F64, F64), length: F64, half: F64) -> F64 {
  (dx, dy) = (to.0 - from.0, to.1 - from.1)
  var least = F64.infinity()
  for (x, y) in [(0.0, -half), (0.0, half), (length, -half), (length, half)] {
    (px, py) = (x - from.0, y - from.1)
    for part in [0.0, 1.0, px / dx, py / dy, (px * dx + py * dy) / (dx * dx + dy * dy)] {
      if not (0.0 <= part <= 1.0) { continue }
      (along, aside) = (from.0 + part * dx, from.1 + part * dy)
      (across, down) = (along - along.clamp(0.0, length), aside - aside.clamp(-half, half))
      least = min(least, across * across + down * down)
    }
  }

  // A crossing may be missed by the floats' own error.
  if least < 1e-10 { 0.0 } else { least.sqrt() }
}

pub fn length_of(path: [Point]) -> F64 {
  var length = 0.0
  for i in 1..path.size { length += distance(path[i - 1], path[i], path[i]) }
  length
}

fn side(a: Point, b: Point, point: Point) -> Int {
  ((b.x - a.x) * (point.y - a.y) - (b.y - a.y) * (point.x - a.x)).sign()
}
