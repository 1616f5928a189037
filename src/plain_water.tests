// The plain version of water.stet, which works out the distance from every piece to every step.

import ./features { River }
import ./geometry { Point }

pub fn is_beside(spine: [Point], river: River, height: Int) -> Bool {
  compare_distance(spine, river.course, halves: 2 * river.half_width + height - 2) >= 0
    and is_near(spine, river, height)
}

pub fn is_near(spine: [Point], river: River, height: Int) -> Bool {
  compare_distance(spine, river.course, halves: 2 * river.half_width + 4 * height + 4) <= 0
}

// Returns -1, 0 or 1 as the distance between two paths is less than `halves / 2`, equal or more.
pub fn compare_distance(spine: [Point], course: [Point], halves: Int) -> Int {
  if halves < 0 { return 1 }
  var least = 1
  for j, d in course {
    c = course[max(j - 1, 0)]
    for i, b in spine {
      a = spine[max(i - 1, 0)]
      least = min(least, min(compare_to_line(b, c, d, halves), compare_to_line(d, a, b, halves)))
      if are_opposite(a, b, c, d) and are_opposite(c, d, a, b) { least = -halves.sign() }
    }
  }

  least
}

fn compare_to_line(point: Point, a: Point, b: Point, halves: Int) -> Int {
  (to_a, to_b, length) = (square(point, a), square(point, b), square(a, b))
  if (to_a - to_b).abs() >= length { return Int((4 * min(to_a, to_b) - halves * halves).sign()) }
  Int((4 * area(a, b, point) * area(a, b, point) - length * halves * halves).sign())
}

// Returns whether c and d are on opposite sides of the line through a and b.
fn are_opposite(a: Point, b: Point, c: Point, d: Point) -> Bool {
  area(a, b, c).sign() * area(a, b, d).sign() < 0
}

fn square(a: Point, b: Point) -> i128 { (a.x - b.x) * (a.x - b.x) + (a.y - b.y) * (a.y - b.y) }

// This is twice the triangle's area, with a sign for which way it turns.
fn area(a: Point, b: Point, c: Point) -> i128 {
  (b.x - a.x) * (c.y - a.y) - (b.y - a.y) * (c.x - a.x)
}
