// The dots and rivers that are already on the map, which a name would rather not be printed over.

import ./box_tree { BoxTree }
import ./features { Feature }
import ./packed { Boxes, PackedBox, each_bit, lanes, nowhere }
import ./spines { Spines }
import ./strokes { Strips, Stroke }

// Each is more than a position can lose for its style, so a clean one always looks better.
pub const dot_penalty = 450
pub const river_penalty = 260

const extra_strokes_per_feature = 64

// The first `dots` strokes are the towns', and the rest are the rivers'. The tree has each dot, and
// then each *bundle* of strokes that follow one another along a river, which keeps it small. A
// river's last stroke is repeated to fill its last bundle.
pub type Ink { strokes: List<Stroke>, dots: Size, tree: BoxTree }

const bundle = 4

pub fn Ink.new(features: [Feature]) -> Ink {
  var strokes = List<Stroke>(), total_length = 0, points = 0
  for feature in features {
    if feature.shape is :river(river) {
      points += river.course.size.round_up(bundle)
      for i in 1..river.course.size {
        total_length += river.course[i].minus(river.course[i - 1]).length()
      }
    }
  }

  strokes.reserve(features.size + points)
  for feature in features {
    if feature.shape is :town(town) {
      strokes.push(Stroke.new(town.center, town.center, town.radius))
    }
  }

  dots = strokes.size
  if points > 0 { add_rivers(edit strokes, features, total_length) }
  tree = BoxTree.new(dots + (strokes.size - dots) / bundle, item => bounds_of(item, strokes, dots))
  Ink { strokes, dots, tree }
}

// The box around a long diagonal stroke is mostly empty, and every name inside it would have to
// test the stroke. So those are cut into parts, within a budget, and no shorter than an average
// name.
fn add_rivers(edit strokes: List<Stroke>, features: [Feature], total_length: Int) {
  longest = max(
    total_length / (extra_strokes_per_feature * features.size),
    features.sum(feature => feature.width) / features.size,
  )

  for feature in features {
    :river(river) = feature.shape else continue
    first = strokes.size
    for i, to in river.course {
      from = river.course[max(i - 1, 0)]
      line = to.minus(from)
      if line.x.abs() + line.y.abs() < longest {
        strokes.push(Stroke.new(from, to, river.half_width))
        continue
      }

      parts = line.length() / longest + 1
      for part in 0..parts {
        (start, end) = (from.toward(to, part, parts), from.toward(to, part + 1, parts))
        strokes.push(Stroke.new(start, end, river.half_width))
      }
    }

    strokes.grow_to(first + (strokes.size - first).round_up(bundle), strokes[strokes.size - 1])
  }
}

inline fn bundle_of(item: Size, strokes: [Stroke], dots: Size) -> [Stroke] {
  strokes[dots + (item - dots) * bundle..][..bundle]
}

inline fn bounds_of(item: Size, strokes: [Stroke], dots: Size) -> PackedBox {
  if item < dots { return strokes[item].bounds() }
  var bounds = nowhere
  for stroke in bundle_of(item, strokes, dots) { bounds = bounds.union(stroke.bounds()) }
  bounds
}

// Calls `visit` with each area's index, and the dots and bundles that are near it, in that order.
pub inline fn Ink.search(self, areas: [PackedBox], visit: fn(Size, [u32])) {
  @tree.search(item => bounds_of(item, @strokes, @dots), areas, visit)
}

// Adds to the penalty of each position of a town's name, for the strokes that are under its box.
pub simd fn Ink.charge_town(self, edit penalties: [u16; lanes], boxes: Boxes, nearby: [u32]) {
  var on_dots: u64 = 0, on_rivers: u64 = 0
  for item in nearby {
    if item < @dots {
      on_dots |= @strokes[item].touched(boxes)
    } else {
      for stroke in bundle_of(item, @strokes, @dots) { on_rivers |= stroke.touched(boxes) }
    }
  }

  for k in 0..lanes {
    penalties[k] += dot_penalty * u16((on_dots >> k) & 1)
      + river_penalty * u16((on_rivers >> k) & 1)
  }
}

// Returns the penalty for what's under one position of a river's name. Its boxes usually reach over
// its own bank, so only the strips that its letters fill count.
pub simd fn Ink.river_charge(self, spines: Spines, position: Size, nearby: [u32]) -> u16 {
  (boxes, strips) = (spines.boxes(position), Strips.new(spines, position))
  var is_on_dot = false, is_on_river = false
  for item in nearby {
    if item < @dots {
      is_on_dot = is_on_dot or strips.are_touched(boxes, @strokes[item])
    } else if bundle_of(item, @strokes, @dots).any(stroke => strips.are_touched(boxes, stroke)) {
      is_on_river = true
      break
    }
  }

  dot_penalty * u16(is_on_dot) + river_penalty * u16(is_on_river)
}
