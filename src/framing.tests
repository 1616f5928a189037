import random
import ./features { Shape }
import ./maps { river_through }
import ./plain_framing

const page = Rect { left: 0, top: 0, right: 100, bottom: 100 }

test "a river is whole if all of it is in the frame or on its edge, or if there's no frame" {
  (inside, entering) = (river_through([(0, 40), (100, 40)]), river_through([(-1, 40), (100, 40)]))
  expect view_of(inside, page) == :whole and view_of(entering, none) == :whole
  expect view_of(entering, page) == :part(inside)
}

test "a river is cut at the edges, even if none of its points is in view" {
  across = river_through([(-1_000_000_000, 40), (1_000_000_000, 40)])
  expect visible_part(across, page) == river_through([(0, 40), (100, 40)])
}

test "a river that comes and goes keeps its longest part" {
  winding = river_through([(-10, 10), (20, 10), (20, -10), (60, -10), (60, 50), (120, 50)])
  expect visible_part(winding, page) == river_through([(60, 0), (60, 50), (100, 50)])
}

expect visible_part(river_through([(-50, 40), (40, -50)]), page) is none

test "what's left of any river is inside any frame" (points: List<(i8, i8)>, frame: Rect) {
  course = points.map(((x, y)) => Point { x, y })
  for part in parts_in(course, frame) {
    for point in part {
      expect frame.left <= point.x <= frame.right and frame.top <= point.y <= frame.bottom
    }
  }
}

// It wanders in and out of the page, and may repeat a point or run along an edge.
fn wandering_river(seed: Int) -> List<Point> {
  var rng = random.new(seed)
  grain = [1, 10, 50][rng.below(3)]
  List.filled_by(rng.between(1, 12), _ => Point {
    x: rng.between(-60, 160).round_up(grain),
    y: rng.between(-60, 160).round_up(grain),
  })
}

test "a river is cut as in the plain version" (seed: Int, other_frame: Rect) {
  river = River { course: wandering_river(seed), half_width: 3 }
  for frame in [page, other_frame] {
    cut = visible_part(river, frame).map(part => Shape.river(part))
    expect cut == plain_framing.visible_part(:river(river), frame)
  }
}

// Walks the river in steps of at most half a unit, and cuts nothing. Returns the length of its
// longest part that stays `inset` inside the page.
fn longest_walk(course: [Point], inset: F64) -> F64 {
  var longest = 0.0, walked = 0.0
  for i in 1..course.size {
    (from, line) = (course[i - 1], course[i].minus(course[i - 1]))
    for step in 1..=800 {
      x = F64(from.x) + F64(line.x * step) / 800.0
      y = F64(from.y) + F64(line.y * step) / 800.0
      is_inside = inset <= min(x, y) and max(x, y) <= 100.0 - inset
      walked = if is_inside { walked + F64(line.x).hypot(F64(line.y)) / 800.0 } else { 0.0 }
      longest = max(longest, walked)
    }
  }

  longest
}

// A cut is rounded twice, so it may be two units from the true one.
test "the part that's kept is the longest that a walk along the river finds" (seed: Int) {
  course = wandering_river(seed)
  kept = match visible_part(River { course }, page) {
    some(part) => longest_walk(part.course, inset: 0.0)
    none => 0.0
  }

  expect longest_walk(course, inset: 2.0) - 4.0 <= kept <= longest_walk(course, inset: -2.0) + 4.0
}
