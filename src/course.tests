test "a point is found by its distance, around corners and past repeated points" {
  corner = Point { x: 30, y: 40 }
  course = Course.new([Point { x: 0, y: 0 }, corner, corner, Point { x: 30, y: 43 }], 10)
  expect course.length() == 53
  expect course.point_at(0) == Point { x: 0, y: 0 }
  expect course.point_at(25) == Point { x: 15, y: 20 }
  expect course.point_at(50) == corner
  expect course.point_at(53) == Point { x: 30, y: 43 }
}

test "a diagonal of single pixels has nearly its true length of 1414" {
  expect 1410 <= Course.new(List.filled_by(1001, i => Point { x: i, y: i }), 12).length() <= 1414
}

test "a course may be one point" {
  course = Course.new([Point { x: 3, y: 4 }], 10)
  expect course.length() == 0 and course.point_at(0) == Point { x: 3, y: 4 }
}

test "a course may cross the whole range in one step" {
  end = Point { x: 1_000_000_000, y: 1_000_000_000 }
  course = Course.new([Point { x: -end.x, y: -end.y }, end], 10)
  expect course.point_at(course.length()) == end
}
