// Invents maps of awkward shapes, at any size.

import labelplacer { Feature, Point, River, Town }
import random

// The defaults make an ordinary map. *Giants* are four labels as wide or as high as the limits
// allow.
pub data Recipe { spread: Spread = :square, rivers: Rivers = :dry, has_giants: Bool = false }

// Where the towns are. A cross is a row and a column, and a pile is all on one spot.
pub type Spread = square | row | column | cross | diagonal | pile

// A long river grows with the map. Repeated ones all have the same course.
pub table Rivers | percent: Int {
  dry            | 0
  short          | 2
  long           | 1
  repeated       | 6
}

const giants: List<(Int, Int)> = [
  (1_000_000, 12),
  (50, 1_000_000),
  (1_000_000, 1_000_000),
  (1_000_000, 1_000_000),
]

// A dot this large has positions that reach into its square, but miss the dot itself.
const radius = 10

pub fn Recipe.every_kind() -> List<Recipe> {
  var recipes = List<Recipe>()
  for has_giants in [false, true] {
    for rivers in Rivers.all {
      for spread in Spread.all { recipes.push(Recipe { spread, rivers, has_giants }) }
    }
  }

  recipes
}

pub fn Recipe.features(self, count: Size) -> List<Feature> {
  var rng = random.new(1)
  List.filled_by(count, index => {
    center = @spread.spot(edit rng, count)
    if index % 100 >= 100 - @rivers.percent {
      course = @rivers.course(edit rng, center, count)
      return Feature { shape: :river(River { course }), width: 80, height: 12 }
    }

    is_giant = @has_giants and index < giants.size
    (width, height) = if is_giant { giants[index] } else { (rng.between(30, 70), 12) }
    Feature { shape: :town(Town { center, radius }), width, height, importance: rng.between(1, 9) }
  })
}

// Returns winding rivers that are traced a unit at a time. Every other one is wide, with a tiny
// name whose positions nearly all have to be moved.
pub fn traced_rivers(count: Size, points: Size) -> List<Feature> {
  List.filled_by(count, index => {
    (width, height, half_width) = if index % 2 == 0 { (80, 12, 1) } else { (8, 1, 200) }
    course = List.filled_by(points, x => Point { x, y: 1000 * index + x / 3 + (x % 60 - 30).abs() })
    Feature { shape: :river(River { course, half_width }), width, height }
  })
}

// A square map is crowded enough that most rivers' names are left off.
fn Spread.spot(self, edit rng: random.Rng, count: Size) -> Point {
  (side, along) = ((count * 800).isqrt(), rng.between(-10 * count, 10 * count))
  match self {
    :square => Point { x: rng.below(side), y: rng.below(side) }
    :row => Point { x: along, y: 0 }
    :column => Point { x: 0, y: along }
    :cross => if rng.below(2) == 0 { Point { x: along, y: 0 } } else { Point { x: 0, y: along } }
    :diagonal => Point { x: along, y: along }
    :pile => Point { x: 0, y: 0 }
  }
}

fn Rivers.course(self, edit rng: random.Rng, source: Point, count: Size) -> List<Point> {
  match self {
    :dry => panic("a dry map has no rivers")
    :short => [source, Point { x: source.x + 200, y: source.y + rng.between(-200, 200) }]
    :long => [source, Spread.square.spot(edit rng, count)]
    :repeated => List.filled_by(100, i => Point { x: 4 * i, y: 3 * i })
  }
}
