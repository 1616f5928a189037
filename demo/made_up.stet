// Invents a country, with clusters of towns and a few meandering rivers.

import labelplacer { Feature, Point, River, Town }
import math { tau }
import random

// `names` has the name of each feature.
pub data Country { width: Int, height: Int, features: List<Feature>, names: List<Text> }

const beginnings: List<Text> = [
  "Ash", "Bram", "Cold", "Dun", "Elm", "Fern", "Glen", "Hart", "Ivy", "Kings", "Lang", "Mill",
  "Nor", "Oak", "Pen", "Red", "Stan", "Thorn", "Wil", "Yar",
]

const endings: List<Text> = [
  "by", "ford", "ham", "ley", "ton", "wick", "bridge", "combe", "field", "stead", "well", "worth",
]

// A font's size is also the height of its labels.
table Rank | importance: Int | font_size: Int | radius: Int {
  city     | 4               | 20             | 5
  town     | 2               | 14             | 3
  village  | 1               | 10             | 2
}

const river_importance = 3
const river_font_size = 13

// The country grows with the count, so that it's always about as crowded.
pub fn country(count: Size, seed: Int) -> Country {
  var rng = random.new(seed)
  height = 100 + (count * 1500).isqrt()
  var made = Country { width: height * 3 / 2, height, features: [], names: [] }

  for _ in 0..count / 40 {
    river = River { course: made.meander(edit rng), half_width: 1 }
    made.add("River {made_up_name(edit rng)}", :river(river), river_font_size, river_importance)
  }

  var cities = List<Point>()
  while made.features.size < count {
    rank: Rank = if made.features.size % 40 == 0 {
      :city
    } else if rng.below(7) == 0 {
      :town
    } else {
      :village
    }

    var center = made.anywhere(edit rng)
    if rank is :city {
      cities.push(center)
    } else if rng.below(3) == 0 and rng.choice(cities) is some(city) {
      center = Point { x: city.x + rng.between(-70, 70), y: city.y + rng.between(-70, 70) }
      if not made.has(center) { continue }
    }

    town = Town { center, radius: rank.radius }
    made.add(made_up_name(edit rng), :town(town), rank.font_size, rank.importance)
  }

  made
}

// A real program would measure its text. A fixed-width letter is about 3/5 as wide as it's high.
fn Country.add(edit self, name: Str, shape: labelplacer.Shape, font_size: Int, importance: Int) {
  width = (name.size * font_size * 3).ceil_div(5)
  @features.push(Feature { shape, width, height: font_size, importance })
  @names.push(name)
}

fn Country.has(self, point: Point) -> Bool { 0 <= point.x < @width and 0 <= point.y < @height }

fn Country.anywhere(self, edit rng: random.Rng) -> Point {
  Point { x: rng.below(@width), y: rng.below(@height) }
}

fn Country.meander(self, edit rng: random.Rng) -> List<Point> {
  var course: List<Point> = [@anywhere(edit rng)]
  bearing = rng.float() * tau
  wavelength = 20.0 + 25.0 * rng.float()
  for step in 0..rng.between(20, 60) {
    angle = bearing + 0.6 * (F64(step) * tau / wavelength).sin() + 0.3 * (rng.float() - 0.5)
    course.push(Point {
      x: course[step].x + (10.0 * angle.cos()).round().to_int_clamped(-10, 10),
      y: course[step].y + (10.0 * angle.sin()).round().to_int_clamped(-10, 10),
    })
  }

  course
}

fn made_up_name(edit rng: random.Rng) -> Text {
  beginnings[rng.below(beginnings.size)] + endings[rng.below(endings.size)]
}
