import random
import ./geometry { box_around }
import ./maps { AnyCoordinate, AnySize, river_through }
import ./measures { distance, distance_to }
import ./plain { Candidate }
import ./plain_rivers

fn proposals(river: River, width: Int, height: Int, frame: Rect? = none) -> List<Candidate> {
  spines = candidates(river, :whole, width, height, frame)
  List.filled_by(spines.count(), i => Candidate {
    position: spines.position(i),
    penalty: spines.penalties[i],
  })
}

fn spine_of(candidate: Candidate) -> List<Point> {
  candidate.position.spine else panic("a river's name has a spine")
}

fn best_spine(river: River, width: Int, height: Int) -> List<Point> {
  spine_of(proposals(river, width, height).min_by(it => it.penalty) else panic("no candidates"))
}

test "a name sits above the middle of a level river, whichever way that flows" {
  river = if each(true, false) {
    river_through([(0, 0), (100, 0)], half_width: 1)
  } else {
    river_through([(100, 0), (0, 0)], half_width: 1)
  }

  expect best_spine(river, 36, 12).map(point => point.y) == [-9, -9, -9]
  expect 26 <= best_spine(river, 36, 12)[0].x <= 38
}

test "an upright name reads upward" {
  spine = best_spine(river_through([(0, 0), (0, 100)], half_width: 1), 36, 12)
  expect spine[0].y - spine[2].y == 36
}

test "a name curves with the river, close to it but clear of it" {
  arc = List.filled_by(61, i => (5 * i, (i - 30).pow(2) / 8))
  river = river_through(arc, half_width: 1)
  for candidate in proposals(river, 120, 12) {
    spine = spine_of(candidate)
    expect spine[1].minus(spine[0]) != spine[7].minus(spine[6])
    for point in spine { expect 7.0 <= distance_to(point, river.course) <= 16.0 }
  }
}

test "a name stays out of a wide, slanting river" {
  (end, half_width, width, height) = each(((778, 629), 200, 180, 12), ((-554, 832), 20, 64, 4))
  river = river_through([(0, 0), end], half_width)
  for point in best_spine(river, width, height) {
    expect distance_to(point, river.course) >= F64(half_width + height / 2 - 1)
  }
}

// Points are whole, which can cost a unit on each axis. It also turns a short piece a little from
// the river's direction, so the name drifts, and its move toward the bank may be off by `skew`.
test "a name is clear of any long, straight river and close to it" (seed: Int) {
  var rng = random.new(seed)
  (height, half_width) = (rng.between(1, 20), rng.below(300))
  angle = rng.float() * 7.0
  x = (3000.0 * angle.cos()).to_int_clamped(-3000, 3000)
  y = (3000.0 * angle.sin()).to_int_clamped(-3000, 3000)
  river = river_through([(0, 0), (x, y)], half_width)
  reach = F64(half_width) + F64(height) / 2.0
  for candidate in proposals(river, rng.between(1, 30 * height), height) {
    spine = spine_of(candidate)
    skew = 2.0 * reach / distance(spine[0], spine[1], spine[1]).powi(2)
    for point in spine {
      gap = distance_to(point, river.course) - reach
      expect -1.5 - skew <= gap <= F64(height.ceil_div(6) + 2 * spine.size) + skew
    }
  }
}

test "a name is straight beside a hairpin bend" {
  spine = best_spine(river_through([(0, 0), (5, 30), (10, 0)], half_width: 1), 54, 12)
  expect spine.map(point => point.y) == List.filled(4, spine[0].y)
}

test "a name overhangs a river that's shorter than it" {
  above = proposals(river_through([(0, 0), (10, 0)], half_width: 1), 36, 12)[0]
  expect above.position.boxes == [
    Rect { left: -19, top: -15, right: 11, bottom: -3 },
    Rect { left: -1, top: -15, right: 29, bottom: -3 },
  ]
}

fn expect_room_for_the_name(river: River, width: Int, height: Int) {
  proposed = proposals(river, width, height)
  expect proposed == plain_rivers.candidates(river, river, width, height)
  expect proposed.size >= 2
  for candidate in proposed {
    expect 0 <= candidate.penalty <= max_style_penalty
    spine = spine_of(candidate)
    expect spine.size == candidate.position.boxes.size + 1 and spine[0].x <= spine[spine.size - 1].x

    var length = 0.0
    for i, box in candidate.position.boxes {
      length += distance(spine[i], spine[i + 1], spine[i + 1])
      expect [box.left, box.top, box.right, box.bottom].all(edge => edge.abs() < 1_010_000_000)
      for end in spine[i..i + 2] {
        room =
          min(min(end.x - box.left, box.right - end.x), min(end.y - box.top, box.bottom - end.y))
        expect 2 * room >= height
      }
    }

    expect F64(width) <= length <= F64(width + 2 * spine.size)
    expect distance_to(spine[spine.size / 2], river.course)
      <= F64(2 * (width + height + river.half_width) + 8)
  }
}

test "any small river has positions with room for its name" (
  first: (i8, i8),
  rest: List<(i8, i8)>,
  width: u8,
  height: u8,
) {
  points = ([first].list() + rest).map(((x, y)) => (Int(x), Int(y)))
  expect_room_for_the_name(
    river_through(points, half_width: 1),
    Int(width) + 1,
    Int(height) / 8 + 1,
  )
}

test "any river within the limits has positions with room for its name" (
  first: (AnyCoordinate, AnyCoordinate),
  rest: List<(AnyCoordinate, AnyCoordinate)>,
  width: AnySize,
  height: AnySize,
  half_width: AnySize,
) {
  points = ([first].list() + rest).map(((x, y)) => (Int(x), Int(y)))
  expect_room_for_the_name(river_through(points, half_width), width, height)
}

test "a winding river has the plain version's positions in a frame" (seed: Int) {
  var rng = random.new(seed), course: List<Point> = [origin], angle = rng.float() * 7.0
  scale = [1, 10, 10_000][rng.below(3)]
  for i in 0..rng.below(100) {
    angle += 0.6 * (rng.float() - 0.5)
    x = (F64(8 * scale) * angle.cos()).to_int_clamped(-80_000, 80_000)
    y = (F64(8 * scale) * angle.sin()).to_int_clamped(-80_000, 80_000)
    course.push(course[i].plus(Point { x, y }))
  }

  river = River { course, half_width: rng.below(3 * scale) }
  (width, height) = (rng.between(1, 100 * scale), rng.between(1, 20 * scale))
  frame = box_around(origin, origin, rng.below(400 * scale))
  expect proposals(river, width, height, frame)
    == plain_rivers.framed_candidates(river, river, width, height, frame)
}
