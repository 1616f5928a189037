import ./maps { town_at }

const page = Rect { left: 0, top: 0, right: 100, bottom: 100 }

fn river_through(points: [(Int, Int)]) -> Shape {
  :river(River { course: points.map(((x, y)) => Point { x, y }) })
}

test "a town is in view if its center is" {
  expect visible_part(town_at(0, 100).shape, page) == town_at(0, 100).shape
  expect visible_part(town_at(-1, 50).shape, page) is none
  expect visible_part(town_at(50, 101).shape, page) is none
}

test "a river is cut at the edges, even if none of its points is in view" {
  across = river_through([(-1_000_000_000, 40), (1_000_000_000, 40)])
  expect visible_part(across, page) == river_through([(0, 40), (100, 40)])
}

test "a river that comes and goes keeps its longest part" {
  winding = river_through([(-10, 10), (20, 10), (20, -10), (60, -10), (60, 50), (120, 50)])
  expect visible_part(winding, page) == river_through([(60, 0), (60, 50), (100, 50)])
}

expect visible_part(river_through([(-50, 40), (40, -50)]), page) is none

test "what's left of any river is inside any frame" (points: List<(i8, i8)>, frame: Rect) {
  course = points.map(((x, y)) => Point { x, y })
  for part in parts_in(course, frame) {
    for point in part {
      expect frame.left <= point.x <= frame.right and frame.top <= point.y <= frame.bottom
    }
  }
}
