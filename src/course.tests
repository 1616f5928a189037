import ./plain_course

fn Course.point_at(self, distance: Int) -> Point {
  var samples = [Point { x: 0, y: 0 }]
  @sample(edit samples, _ => distance)
  samples[0]
}

test "a point is found by its distance, around corners and past repeated points" {
  corner = Point { x: 30, y: 40 }
  course = Course.new([Point { x: 0, y: 0 }, corner, corner, Point { x: 30, y: 43 }], 10)
  expect course.length() == 53
  expect course.point_at(0) == Point { x: 0, y: 0 }
  expect course.point_at(25) == Point { x: 15, y: 20 }
  expect course.point_at(50) == corner
  expect course.point_at(53) == Point { x: 30, y: 43 }
}

test "a diagonal of single pixels has nearly its true length of 1414" {
  expect 1410 <= Course.new(List.filled_by(1001, i => Point { x: i, y: i }), 12).length() <= 1414
}

test "a course may be one point" {
  course = Course.new([Point { x: 3, y: 4 }], 10)
  expect course.length() == 0 and course.point_at(0) == Point { x: 3, y: 4 }
}

test "a course may cross the whole range in one step" {
  end = Point { x: 1_000_000_000, y: 1_000_000_000 }
  course = Course.new([Point { x: -end.x, y: -end.y }, end], 10)
  expect course.point_at(course.length()) == end
}

test "a course has the plain version's length and points" (
  first: (i8, i8),
  rest: List<(i8, i8)>,
  detail: u8,
) {
  points = ([first].list() + rest).map(((x, y)) => Point { x, y })
  course = Course.new(points, Int(detail) + 1)
  model = plain_course.Course.new(points, Int(detail) + 1)
  expect course.length() == model.length()

  var samples = [points[0]; 21]
  course.sample(edit samples, k => course.length() * k / 20)
  for k, sample in samples { expect sample == model.point_at(course.length() * k / 20) }
}

test "a course is as long as floats make it, less its rounding" (rest: List<(i16, i16)>) {
  points = [Point { x: 0, y: 0 }].list() + rest.map(((x, y)) => Point { x, y })
  var length = 0.0
  for i in 1..points.size {
    length += F64(points[i].x - points[i - 1].x).hypot(F64(points[i].y - points[i - 1].y))
  }

  // A step's fraction is rounded down by less than a tenth, and then the total is.
  shortfall = length - F64(Course.new(points, detail: 1).length())
  expect -0.001 < shortfall < 1.0 + 0.1 * F64(rest.size)
}
