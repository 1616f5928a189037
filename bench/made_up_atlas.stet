// Invents the maps of the atlas: winding rivers, and towns that are ranked by population.

import labelplacer { Feature, Point, Rect, River, Town }
import math { tau }
import random

pub data Sheet { frame: Rect, features: List<Feature> }

// A font's size is also the height of its labels.
table Rank | font_size: Int | radius: Int {
  city     | 18             | 5
  town     | 13             | 3
  village  | 10             | 2
}

const river_font_size = 12
const names_per_river = 40
const names_per_cluster = 100

// The page grows with the count, and the seed also decides how crowded it is.
pub fn sheet(count: Size, seed: Int) -> Sheet {
  var rng = random.new(seed)
  height = 100 + (count * rng.between(1300, 2200)).isqrt()
  frame = Rect { left: 0, top: 0, right: height * 3 / 2, bottom: height }
  clusters = List.filled_by(count / names_per_cluster + 1, _ => anywhere(edit rng, frame))

  features = List.filled_by(count, index => {
    if index % names_per_river == 0 { return river(edit rng, frame) }
    center = if rng.below(10) < 4 {
      near(edit rng, clusters[rng.below(clusters.size)], frame)
    } else {
      anywhere(edit rng, frame)
    }

    town(edit rng, center)
  })

  Sheet { frame, features }
}

fn anywhere(edit rng: random.Rng, frame: Rect) -> Point {
  Point { x: rng.below(frame.right), y: rng.below(frame.bottom) }
}

// Three throws add up to a bell curve.
fn near(edit rng: random.Rng, middle: Point, frame: Rect) -> Point {
  loop {
    x = middle.x + rng.between(-56, 56) + rng.between(-56, 56) + rng.between(-56, 56)
    y = middle.y + rng.between(-56, 56) + rng.between(-56, 56) + rng.between(-56, 56)
    if 0 <= x < frame.right and 0 <= y < frame.bottom { return Point { x, y } }
  }
}

// Populations follow Zipf's law, from 200 to two million.
fn town(edit rng: random.Rng, center: Point) -> Feature {
  population = 2_000_000_000 / rng.between(1000, 10_000_000)
  rank: Rank = if population >= 8000 {
    :city
  } else if population >= 1200 {
    :town
  } else {
    :village
  }

  Feature {
    shape: :town(Town { center, radius: rank.radius }),
    width: text_width(rng.between(4, 12), rank.font_size),
    height: rank.font_size,
    importance: population,
  }
}

// A river may wander off the page. It ranks with a town of ten people for each of its points.
fn river(edit rng: random.Rng, frame: Rect) -> Feature {
  var course: List<Point> = [anywhere(edit rng, frame)]
  bearing = rng.float() * tau
  wavelength = 20.0 + 40.0 * rng.float()
  for step in 0..rng.between(40, 250) - 1 {
    angle = bearing + 0.8 * (F64(step) * tau / wavelength).sin() + 0.4 * (rng.float() - 0.5)
    course.push(Point {
      x: course[step].x + (8.0 * angle.cos()).round().to_int_clamped(-8, 8),
      y: course[step].y + (8.0 * angle.sin()).round().to_int_clamped(-8, 8),
    })
  }

  importance = 10 * course.size
  Feature {
    shape: :river(River { course, half_width: 1 }),
    width: text_width(rng.between(8, 16), river_font_size),
    height: river_font_size,
    importance,
  }
}

fn text_width(letters: Int, font_size: Int) -> Int { (letters * font_size * 3).ceil_div(5) }
