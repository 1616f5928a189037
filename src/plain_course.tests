// The plain version of course.stet, which walks from the river's source for every answer.

import ./geometry { Point }

pub type Course { points: List<Point> }

// Keeps each point that's at least `detail` from the last one kept, and the river's end.
pub fn Course.new(points: [Point], detail: Int) -> Course {
  var kept: List<Point> = [points[0]]
  for point in points {
    if squared_distance(kept[kept.size - 1], point) >= detail * detail { kept.push(point) }
  }

  if kept.last() != points.last() { kept.push(points[points.size - 1]) }
  Course { points: kept }
}

pub fn Course.length(self) -> Int {
  var total = 0
  for i in 1..@points.size { total += sixty_fourths(@points[i - 1], @points[i]) }
  total / 64
}

pub fn Course.point_at(self, distance: Int) -> Point {
  var total = 0
  for i in 1..@points.size {
    (from, to, start) = (@points[i - 1], @points[i], total / 64)
    total += sixty_fourths(from, to)
    if distance <= total / 64 {
      (part, whole) = (distance - start, total / 64 - start)
      return Point {
        x: from.x + (to.x - from.x) * part / whole,
        y: from.y + (to.y - from.y) * part / whole,
      }
    }
  }

  @points[0]
}

// A length's fraction is how far its square is from one whole number's square to the next.
fn sixty_fourths(from: Point, to: Point) -> Int {
  square = squared_distance(from, to)
  root = square.isqrt()
  64 * root + 64 * (square - root.pow(2)) / ((root + 1).pow(2) - root.pow(2))
}

fn squared_distance(a: Point, b: Point) -> Int { (a.x - b.x).pow(2) + (a.y - b.y).pow(2) }
