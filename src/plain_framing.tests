// The plain version of framing.stet, which cuts every step of a river at each of the four edges.

import ./features { Feature, River, Shape }
import ./geometry { Point, Rect }
import ./plain_course { Course }

pub fn visible_part(shape: Shape, frame: Rect) -> Shape? {
  match shape {
    :town(town) => if is_in_view(town.center, frame) { shape } else { none }
    :river(river) => :river(River { ..river, course: try longest_part(river.course, frame) })
  }
}

pub fn fits(box: Rect, frame: Rect) -> Bool {
  is_in_view(Point { x: box.left, y: box.top }, frame)
    and is_in_view(Point { x: box.right, y: box.bottom }, frame)
}

pub fn is_hidden(feature: Feature, areas: [Rect]) -> Bool {
  :town(town) = feature.shape else return false
  areas.any(it => it.left < town.center.x < it.right and it.top < town.center.y < it.bottom)
}

pub fn is_wholly_in_view(river: River, frame: Rect) -> Bool {
  river.course.all(point => is_in_view(point, frame))
}

fn is_in_view(point: Point, frame: Rect) -> Bool {
  frame.left <= point.x <= frame.right and frame.top <= point.y <= frame.bottom
}

// Of parts that are equally long, the first wins.
fn longest_part(course: [Point], frame: Rect) -> List<Point>? {
  var longest: List<Point>? = none, most = -1, part = List<Point>()
  for i, point in course {
    (from, to) = cut(course[max(i - 1, 0)], point, frame) else continue
    if part.is_empty() { part.push(from) }
    part.push(to)
    if i == course.size - 1 or not is_in_view(point, frame) {
      length = Course.new(part, detail: 1).length()
      if length > most { (longest, most) = (copy part, length) }
      part.clear()
    }
  }

  longest
}

// The cuts are rounded, so the order of the edges matters.
fn cut(start: Point, end: Point, frame: Rect) -> (Point, Point)? {
  var line = (start, end)
  line = try cut_at(line, point => i128(point.x) - frame.left)
  line = try cut_at(line, point => i128(point.y) - frame.top)
  line = try cut_at(line, point => i128(frame.right) - point.x)
  cut_at(line, point => i128(frame.bottom) - point.y)
}

// `depth` is how far a point is on the page's side of an edge.
fn cut_at(line: (Point, Point), depth: fn(Point) -> i128) -> (Point, Point)? {
  (from, to) = line
  (first, second) = (depth(from), depth(to))
  if first >= 0 and second >= 0 { return line }
  if first >= 0 { return (from, crossing(to, from, second, first)) }
  if second >= 0 { return (crossing(from, to, first, second), to) }
  none
}

fn crossing(outside: Point, inside: Point, outer_depth: i128, inner_depth: i128) -> Point {
  Point {
    x: outside.x + Int(outer_depth * (inside.x - outside.x) / (outer_depth - inner_depth)),
    y: outside.y + Int(outer_depth * (inside.y - outside.y) / (outer_depth - inner_depth)),
  }
}
