// A river's course, as a path that can be sampled by the distance along it.

import ./geometry { Point }

// `distances` has how far along the course each of its points is.
pub type Course { points: List<Point>, distances: List<Size> }
  where points.size >= 1 and distances.size == points.size

// Skips points that are closer than `detail` to the one before. The stairs of a course that was
// traced pixel by pixel would otherwise count toward its length.
pub fn Course.new(points: [Point], detail: Int) -> Course {
  require points.size >= 1, detail >= 1

  var kept: List<Point> = [points[0]], distances: List<Size> = [0], traveled = 0
  for index, point in points {
    step = fine_length(point.minus(kept[kept.size - 1]))
    if step >= detail * fineness or (step > 0 and index == points.size - 1) {
      traveled += step
      distances.push(traveled / fineness)
      kept.push(point)
    }
  }

  Course { points: kept, distances }
}

// Returns the length through every point. A `Course` would make a diagonal of single steps 6%
// short. Sums and roots of floats are the same on every machine.
pub fn traced_length(points: [Point]) -> F64 {
  var length = 0.0
  for i in 1..points.size {
    step = points[i].minus(points[i - 1])
    length += F64(step.dot(step)).sqrt()
  }

  length
}

// Steps are added up in this many parts of a unit, so that their fractions aren't lost.
const fineness = 64

fn fine_length(step: Point) -> Int {
  whole = step.length()
  whole * fineness + (step.dot(step) - whole * whole) * fineness / (2 * whole + 1)
}

pub fn Course.length(self) -> Size { @distances[@distances.size - 1] }

// Sets each sample k to the point at `distance_of(k)`. Those distances must not fall, so that only
// the first needs a search.
pub inline fn Course.sample(self, edit samples: [Point], distance_of: fn(Size) -> Int) {
  first = distance_of(0)
  var next = @distances.partition_point(reached => reached < first)
  for k, edit sample in samples {
    distance = distance_of(k)
    while @distances[next] < distance { next += 1 }
    sample = @point_before(next, distance)
  }
}

// `next` is the first point that's at least `distance` along.
inline fn Course.point_before(self, next: Size, distance: Int) -> Point {
  if next == 0 { return @points[0] }
  start = @distances[next - 1]
  @points[next - 1].toward(@points[next], distance - start, @distances[next] - start)
}
