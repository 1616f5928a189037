// The plain version of ink.stet, which tries every stroke on every position.

import ./features { Feature }
import ./geometry { Point, Rect, box_around }
import ./plain_water { compare_distance }
import ./positions { Position }

const dot_penalty = 450
const river_penalty = 260

const extra_strokes_per_feature = 64

pub type Ink { dots: Layer, rivers: Layer }

type Layer { strokes: List<Stroke> }

data Stroke { from: Point, to: Point, radius: Int }

pub fn Ink.new(features: [Feature]) -> Ink {
  var dots = List<Stroke>(), rivers = List<Stroke>()
  for feature in features {
    match feature.shape {
      :town(town) => dots.push(Stroke { from: town.center, to: town.center, radius: town.radius })
      :river(river) => for i, to in river.course {
        rivers.push(Stroke { from: river.course[max(i - 1, 0)], to, radius: river.half_width })
      }
    }
  }

  Ink { dots: Layer { strokes: dots }, rivers: Layer { strokes: shortened(rivers, features) } }
}

fn shortened(strokes: [Stroke], features: [Feature]) -> List<Stroke> {
  if strokes.is_empty() { return [] }
  longest = max(
    strokes.sum(stroke => stroke.length()) / (extra_strokes_per_feature * features.size),
    features.sum(feature => feature.width) / features.size,
  )

  strokes.flat_map(stroke => {
    parts = stroke.length() / longest + 1
    List.filled_by(parts, i => Stroke {
      from: stroke.from.toward(stroke.to, i, parts),
      to: stroke.from.toward(stroke.to, i + 1, parts),
      radius: stroke.radius,
    })
  })
}

// Keeps the strokes that reach into an area, so that a large map takes less time.
pub fn Ink.within(self, area: Rect) -> Ink {
  Ink {
    dots: Layer { strokes: @dots.strokes.filter(stroke => stroke.bounds().overlaps(area)) },
    rivers: Layer { strokes: @rivers.strokes.filter(stroke => stroke.bounds().overlaps(area)) },
  }
}

pub fn Ink.penalty(self, position: Position, height: Int) -> Int {
  dot_penalty * Int(@dots.is_under(position, height))
    + river_penalty * Int(@rivers.is_under(position, height))
}

fn Layer.is_under(self, position: Position, height: Int) -> Bool {
  var bounds = position.boxes[0]
  for box in position.boxes { bounds = bounds.union(box) }

  @strokes.any(stroke => {
    if not stroke.touches(bounds) { return false }
    spine = position.spine else return true
    for i, box in position.boxes {
      if stroke.touches(box) and stroke.touches_strip(spine[i], spine[i + 1], height) {
        return true
      }
    }

    false
  })
}

fn Stroke.length(self) -> Int { @to.minus(@from).length() }

fn Stroke.reach(self) -> Int { max(@radius, 1) }

fn Stroke.bounds(self) -> Rect { box_around(@from, @to, @reach()) }

fn Stroke.touches(self, box: Rect) -> Bool {
  if not @bounds().overlaps(box) { return false }
  (xs, ys) =
    ([box.left, box.right, box.right, box.left], [box.top, box.top, box.bottom, box.bottom])
  outline = List.filled_by(5, i => Point { x: xs[i % 4], y: ys[i % 4] })
  box.reaches(@from) or compare_distance(outline, [@from, @to], halves: 2 * @reach()) < 0
}

fn Stroke.touches_strip(self, start: Point, end: Point, height: Int) -> Bool {
  axis = end.minus(start)
  turned = Stroke {
    from: seen_along(@from.minus(start), axis),
    to: seen_along(@to.minus(start), axis),
    radius: @radius,
  }

  turned.touches(Rect {
    left: 0,
    top: -(height / 2),
    right: axis.length(),
    bottom: height.ceil_div(2),
  })
}

fn seen_along(offset: Point, axis: Point) -> Point {
  length = (axis.dot(axis) - 1).isqrt() + 1
  Point { x: axis.dot(offset) / length, y: axis.cross(offset) / length }
}
