// Features for tests.

import random
import ./features { Feature, River, Shape, Town }
import ./geometry { Point }

pub fn town_at(x: Int, y: Int, importance: Int = 0) -> Feature {
  Feature {
    shape: :town(Town { center: Point { x, y }, radius: 2 }),
    width: 40,
    height: 12,
    importance,
  }
}

pub fn river_along(points: [(Int, Int)], half_width: Int = 0) -> Feature {
  course = points.map(((x, y)) => Point { x, y })
  Feature { shape: :river(River { course, half_width }), width: 80, height: 12 }
}

// Returns features in a square of this side. There are few importances, so that many tie.
pub fn random_map(seed: Int, count: Size, side: Int) -> List<Feature> {
  var rng = random.new(seed)
  List.filled_by(count, _ => {
    center = Point { x: rng.below(side), y: rng.below(side) }
    shape: Shape = if rng.below(6) == 0 {
      :river(random_river(edit rng, center))
    } else {
      :town(Town { center, radius: rng.below(4) })
    }

    Feature {
      shape,
      width: rng.between(20, 70),
      height: rng.between(8, 16),
      importance: rng.between(-2, 2),
    }
  })
}

// Returns the side of a square in which this many features are from sparse to very crowded.
pub fn side_for(count: Size, crowding: u8) -> Int { (count * 10 * (275 - Int(crowding))).isqrt() }

fn random_river(edit rng: random.Rng, source: Point) -> River {
  var course: List<Point> = [source]
  for i in 0..rng.below(8) {
    course.push(Point {
      x: course[i].x + rng.between(-10, 30),
      y: course[i].y + rng.between(-15, 15),
    })
  }

  River { course, half_width: rng.below(3) }
}

pub fn magnified(feature: Feature, zoom: Int) -> Feature {
  shape: Shape = match feature.shape {
    :town(town) => :town(Town {
      center: Point { x: town.center.x * zoom, y: town.center.y * zoom },
      radius: zoom,
    })
    :river(river) =>
      :river(River { course: river.course.map(it => Point { x: it.x * zoom, y: it.y * zoom }) })
  }

  Feature { ..feature, shape, width: feature.width * zoom, height: feature.height * zoom }
}
