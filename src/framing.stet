// Cuts a river down to what the reader can see of it, so that its name goes by that part.

import ./course { Course }
import ./features { River, max_coordinate }
import ./geometry { Point, Rect }

// All of a river, or else its longest part that's in the frame.
pub type View = whole | part(River)

// Returns none if the river is out of sight.
pub fn view_of(river: River, frame: Rect?) -> View? {
  claim if frame is none { result is not none }

  page = frame else return :whole
  if river.course.all(point => page.reaches(point)) { return :whole }
  :part(try visible_part(river, page))
}

// Returns the river's longest part that's in view, if it has any.
pub fn visible_part(river: River, frame: Rect) -> River? {
  parts = parts_in(river.course, frame)
  longest = if parts.size == 1 {
    parts[0]
  } else {
    try parts.max_by(points => Course.new(points, detail: 1).length())
  }

  River { course: longest, half_width: river.half_width }
}

fn parts_in(course: [Point], frame: Rect) -> List<List<Point>> {
  var parts = List<List<Point>>(), is_inside = false
  for i, point in course {
    if clip(course[max(i - 1, 0)], point, frame) is some((from, to)) {
      if not is_inside { parts.push([from]) }
      parts[parts.size - 1].push(to)
      is_inside = to == point
    } else {
      is_inside = false
    }
  }

  parts
}

// Returns the part of a straight line that's in the frame or on its edge.
fn clip(start: Point, end: Point, frame: Rect) -> (Point, Point)? {
  if frame.reaches(start) and frame.reaches(end) { return (start, end) }

  var from = start, to = end
  for edge in Edge.all {
    (from_depth, to_depth) = (edge.depth(from, frame), edge.depth(to, frame))
    if from_depth < 0 and to_depth < 0 { return none }
    if from_depth < 0 { from = from.toward(to, -from_depth, to_depth - from_depth) }
    if to_depth < 0 { to = to.toward(from, -to_depth, from_depth - to_depth) }
  }

  (from, to)
}

type Edge = left | top | right | bottom

// Returns how far a point is inside this edge of the frame, or a negative number if it's outside.
fn Edge.depth(self, point: Point, frame: Rect) -> Int {
  match self {
    :left => point.x - within_reach(frame.left)
    :top => point.y - within_reach(frame.top)
    :right => within_reach(frame.right) - point.x
    :bottom => within_reach(frame.bottom) - point.y
  }
}

// A frame's edge may be any Int. Once it's beyond every feature, it doesn't matter how far.
fn within_reach(edge: Int) -> Int { edge.clamp(-max_coordinate - 1, max_coordinate + 1) }
