// Features for tests.

import random
import ./features { Feature, Placement, River, Shape, Town }
import ./geometry { Point, Rect }
import ./proposals { proposals }

// These draw numbers from all of the range that a feature allows.
pub type AnyCoordinate = Int where -1_000_000_000 <= it <= 1_000_000_000
pub type AnySize = Int where 1 <= it <= 1_000_000

pub fn rect(left: Int, top: Int, right: Int, bottom: Int) -> Rect {
  Rect { left, top, right, bottom }
}

pub fn town_at(x: Int, y: Int, importance: Int = 0) -> Feature {
  Feature {
    shape: :town(Town { center: Point { x, y }, radius: 2 }),
    width: 40,
    height: 12,
    importance,
  }
}

pub fn river_through(points: [(Int, Int)], half_width: Int = 0) -> River {
  River { course: points.map(((x, y)) => Point { x, y }), half_width }
}

pub fn river_along(points: [(Int, Int)], half_width: Int = 0) -> Feature {
  Feature { shape: :river(river_through(points, half_width)), width: 80, height: 12 }
}

// Returns features in a square of this side. There are few importances, so that many tie.
pub fn random_map(seed: Int, count: Size, side: Int) -> List<Feature> {
  var rng = random.new(seed)
  List.filled_by(count, _ => {
    center = Point { x: rng.below(side), y: rng.below(side) }
    shape: Shape = if rng.below(6) == 0 {
      :river(random_river(edit rng, center))
    } else {
      :town(Town { center, radius: rng.below(4) })
    }

    Feature {
      shape,
      width: rng.between(20, 70),
      height: rng.between(8, 16),
      importance: rng.between(-2, 2),
    }
  })
}

// Adds copies of some of the features, at the end. Most differ from the original in one respect,
// and nearly all share its spot.
pub fn with_lookalikes(features: [Feature], count: Size, seed: Int) -> List<Feature> {
  var rng = random.new(seed), all = copy features
  for _ in 0..count {
    var feature = copy all[rng.below(all.size)]
    match rng.below(7) {
      0 => feature.width += 1
      1 => feature.height += 1
      2 => feature.importance += 1
      3 | 4 | 5 => feature.shape = similar_shape(feature.shape, edit rng)
      else => {}
    }

    all.push(feature)
  }

  all
}

fn similar_shape(shape: Shape, edit rng: random.Rng) -> Shape {
  match (shape, rng.below(3)) {
    (:town(town), 0) => :river(River { course: [town.center], half_width: town.radius })
    (:town(town), _) => :town(Town { ..town, radius: town.radius + 1 })
    (:river(river), 0) => :river(River { ..river, half_width: river.half_width + 1 })
    (:river(river), 1) => :river(River { ..river, course: river.course.reversed() })
    (:river(river), _) => {
      mouth = river.course[river.course.size - 1].plus(Point { x: rng.below(30), y: 9 })
      :river(River { ..river, course: river.course + [mouth] })
    }
  }
}

// Gives some features a position, with no regard for the others. Most are kept, and some are
// nudged, which may make them unfit.
pub fn with_givens(features: [Feature], seed: Int) -> List<Feature> {
  var rng = random.new(seed)
  (given_tenths, pinned_tenths) = (rng.between(1, 10), rng.below(5))
  features.map(feature => {
    if rng.below(10) >= given_tenths { return feature }
    positions = proposals(feature, none)
    var placement = positions[rng.below(positions.size)].placement()
    if rng.below(3) == 0 {
      placement = nudged(placement, [1, 4, 30][rng.below(3)], edit rng)
    }

    is_pinned = rng.below(10) < pinned_tenths
    Feature { ..feature, given: if is_pinned { :pinned(placement) } else { :kept(placement) } }
  })
}

fn nudged(placement: Placement, most: Int, edit rng: random.Rng) -> Placement {
  shift = Point { x: rng.between(-most, most), y: rng.between(-most, most) }
  match placement {
    :box(box) => :box(box.moved(shift))
    :spine(spine) => :spine(spine.map(it => it.plus(shift).plus(Point { x: 0, y: rng.below(3) })))
  }
}

// Returns up to three areas in a square of this side. Some are inverted.
pub fn random_areas(seed: Int, side: Int) -> List<Rect> {
  var rng = random.new(~seed)
  List.filled_by(rng.below(4), _ => {
    (left, top) = (rng.below(side), rng.below(side))
    rect(left, top, left + rng.between(-5, 60), top + rng.between(-5, 40))
  })
}

// Returns the side of a square in which this many features are from sparse to very crowded.
pub fn side_for(count: Size, crowding: u8) -> Int { (count * 10 * (275 - Int(crowding))).isqrt() }

fn random_river(edit rng: random.Rng, source: Point) -> River {
  var course: List<Point> = [source]
  for i in 0..rng.below(8) {
    course.push(Point {
      x: course[i].x + rng.between(-10, 30),
      y: course[i].y + rng.between(-15, 15),
    })
  }

  River { course, half_width: rng.below(3) }
}

// Returns a few rivers that cross, and towns on their banks. The rivers are from hairlines to very
// wide, and some are traced in tiny steps.
pub fn wet_map(seed: Int) -> List<Feature> {
  var rng = random.new(seed), shapes = List<Shape>()
  for _ in 0..rng.between(1, 3) {
    bends = List.filled_by(rng.between(2, 4), _ => Point { x: rng.below(300), y: rng.below(300) })
    (half_width, steps) = (rng.below([1, 4, 60][rng.below(3)]), [1, 6, 24][rng.below(3)])
    course = List.filled_by((bends.size - 1) * steps + 1, i => {
      bends[i / steps].toward(bends[i.ceil_div(steps)], i % steps, steps)
    })

    shapes.push(:river(River { course, half_width }))
    for _ in 0..2 {
      reach = half_width + 12
      shift = Point { x: rng.between(-reach, reach), y: rng.between(-reach, reach) }
      center = course[rng.below(course.size)].plus(shift)
      shapes.push(:town(Town { center, radius: rng.below(4) }))
    }
  }

  shapes.map(shape => {
    Feature {
      shape,
      width: rng.between(20, 80),
      height: rng.between(1, 14),
      importance: rng.below(3),
    }
  })
}

// Returns a river of any size, from straight to tangled, and a frame around some point of it.
pub fn odd_river(seed: Int) -> (Feature, Rect) {
  var rng = random.new(seed)
  scale = [1, 1, 1, 30, 3000][rng.below(5)]
  (stride, turn) = (scale * [2, 8, 40, 300][rng.below(4)], [0.0, 0.6, 2.0, 7.0][rng.below(4)])
  var course: List<Point> = [Point { x: 0, y: 0 }], angle = rng.float() * 7.0
  for i in 0..rng.below(30) {
    angle += turn * (rng.float() - 0.5)
    course.push(Point {
      x: course[i].x + (F64(stride) * angle.cos()).to_int_clamped(-stride, stride),
      y: course[i].y + (F64(stride) * angle.sin()).to_int_clamped(-stride, stride),
    })
  }

  feature = Feature {
    shape: :river(River { course, half_width: rng.below(scale * [1, 4, 300][rng.below(3)]) }),
    width: rng.between(1, scale * [10, 120][rng.below(2)]),
    height: rng.between(1, [4, 20 * scale][rng.below(2)]),
  }

  (center, reach) = (course[rng.below(course.size)], scale * [100, 500][rng.below(2)])
  frame = Rect {
    left: center.x - rng.below(reach),
    top: center.y - rng.below(reach),
    right: center.x + rng.below(reach),
    bottom: center.y + rng.below(reach),
  }

  (feature, frame)
}

// Returns a stream that may be just a point, and a frame whose top left corner is near it. A few
// streams reach just outside the frame.
pub fn short_stream(seed: Int) -> (Feature, Rect) {
  var rng = random.new(seed)
  course = List.filled_by(rng.between(1, 4), _ => Point { x: rng.below(30), y: rng.below(20) })
  feature = Feature {
    shape: :river(River { course, half_width: rng.below(3) }),
    width: rng.between(40, 200),
    height: rng.between(6, 16),
  }

  (left, top) = (course[0].x - rng.below(40), course[0].y - rng.below(60))
  (feature, rect(left, top, left + rng.between(150, 400), top + rng.between(100, 300)))
}
