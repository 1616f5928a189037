// The plain version of ink.stet, which tries every stroke on every position.

import ./features { Feature }
import ./geometry { Point, Rect, box_around }
import ./plain_water { compare_distance }
import ./positions { Position }

const dot_penalty = 450
const river_penalty = 260

const extra_strokes_per_feature = 64

pub type Ink { dots: Layer, rivers: Layer }

type Layer { strokes: List<Stroke> }

data Stroke { from: Point, to: Point, radius: Int, feature: Size }

pub fn Ink.new(features: [Feature]) -> Ink {
  var dots = List<Stroke>(), rivers = List<Stroke>()
  for index, feature in features {
    match feature.shape {
      :town(town) => dots.push(Stroke {
        from: town.center,
        to: town.center,
        radius: town.radius,
        feature: index,
      })
      :river(river) => for i, to in river.course {
        rivers.push(Stroke {
          from: river.course[max(i - 1, 0)],
          to,
          radius: river.half_width,
          feature: index,
        })
      }
    }
  }

  Ink { dots: Layer { strokes: dots }, rivers: Layer { strokes: shortened(rivers, features) } }
}

fn shortened(strokes: [Stroke], features: [Feature]) -> List<Stroke> {
  if strokes.is_empty() { return [] }
  longest = max(
    strokes.sum(stroke => stroke.length()) / (extra_strokes_per_feature * features.size),
    features.sum(feature => feature.width) / features.size,
  )

  strokes.flat_map(stroke => {
    parts = stroke.length() / longest + 1
    List.filled_by(parts, i => Stroke {
      ..stroke,
      from: stroke.point_at(i, parts),
      to: stroke.point_at(i + 1, parts),
    })
  })
}

// A half rounds up.
fn Stroke.point_at(self, part: Int, parts: Int) -> Point {
  Point {
    x: (@from.x * (parts - part) + @to.x * part + parts / 2).floor_div(parts),
    y: (@from.y * (parts - part) + @to.y * part + parts / 2).floor_div(parts),
  }
}

// Keeps the strokes that reach into an area, so that a large map takes less time.
pub fn Ink.within(self, area: Rect) -> Ink {
  Ink {
    dots: Layer { strokes: @dots.strokes.filter(stroke => stroke.bounds().overlaps(area)) },
    rivers: Layer { strokes: @rivers.strokes.filter(stroke => stroke.bounds().overlaps(area)) },
  }
}

pub fn Ink.penalty(self, feature: Size, position: Position, height: Int) -> Int {
  dot_penalty * Int(@dots.is_under(feature, position, height))
    + river_penalty * Int(@rivers.is_under(feature, position, height))
}

fn Layer.is_under(self, feature: Size, position: Position, height: Int) -> Bool {
  var bounds = position.boxes[0]
  for box in position.boxes { bounds = bounds.union(box) }

  @strokes.any(stroke => {
    if stroke.feature == feature or not stroke.touches(bounds) { return false }
    spine = position.spine else return true
    for i, box in position.boxes {
      if stroke.touches(box) and stroke.touches_strip(spine[i], spine[i + 1], height) {
        return true
      }
    }

    false
  })
}

fn Stroke.length(self) -> Int { @to.minus(@from).length() }

fn Stroke.reach(self) -> Int { max(@radius, 1) }

fn Stroke.bounds(self) -> Rect { box_around(@from, @to, @reach()) }

fn Stroke.touches(self, box: Rect) -> Bool {
  if not @bounds().overlaps(box) { return false }
  (xs, ys) =
    ([box.left, box.right, box.right, box.left], [box.top, box.top, box.bottom, box.bottom])
  outline = List.filled_by(5, i => Point { x: xs[i % 4], y: ys[i % 4] })
  box.reaches(@from) or compare_distance(outline, [@from, @to], halves: 2 * @reach()) < 0
}

// It's measured in sixteenths, with one less of reach.
fn Stroke.touches_strip(self, start: Point, end: Point, height: Int) -> Bool {
  axis = end.minus(start)
  turned = Stroke {
    ..self,
    from: seen_along(@from.minus(start), axis),
    to: seen_along(@to.minus(start), axis),
    radius: 16 * @reach() - 1,
  }

  length = Point { x: 16 * axis.x, y: 16 * axis.y }.length()
  turned.touches(Rect { left: 0, top: -8 * height, right: length, bottom: 8 * height })
}

fn seen_along(offset: Point, axis: Point) -> Point {
  Point { x: in_sixteenths(axis.dot(offset), axis), y: in_sixteenths(axis.cross(offset), axis) }
}

fn in_sixteenths(product: Int, axis: Point) -> Int {
  sixteenths = F64(product) * (16.0 / F64(axis.dot(axis)).sqrt())
  sixteenths.round().to_int() else panic("an axis has a length")
}
