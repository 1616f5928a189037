// The dots and rivers that are already on the map, which a name would rather not be printed over.

import ./box_tree { BoxTree, Finder }
import ./features { Feature }
import ./geometry { Point, Rect, box_around }
import ./packed { Boxes, PackedBox, each_bit, lanes, pack }
import ./spines { Spines }

// Each is more than a position can lose for its style, so a clean one always looks better.
pub const dot_penalty = 450
pub const river_penalty = 260

const extra_strokes_per_feature = 64

// The first `dots` strokes are the towns', and the rest are the rivers'.
pub type Ink { strokes: List<PackedStroke>, dots: Size, tree: BoxTree }

// A line that reaches `reach` to each side. A dot is one whose ends are the same.
data Stroke { from: Point, to: Point, reach: Int }

data PackedStroke { from_x: i32, from_y: i32, to_x: i32, to_y: i32, reach: i32 }

pub fn Ink.new(features: [Feature]) -> Ink {
  var strokes = List<PackedStroke>(), total_length = 0, points = 0
  for feature in features {
    if feature.shape is :river(river) {
      points += river.course.size
      for i in 1..river.course.size {
        total_length += river.course[i].minus(river.course[i - 1]).length()
      }
    }
  }

  strokes.reserve(features.size + points)
  for feature in features {
    if feature.shape is :town(town) { strokes.push(drawn(town.center, town.center, town.radius)) }
  }

  dots = strokes.size
  if points > 0 { add_rivers(edit strokes, features, total_length) }
  tree = BoxTree.new(strokes.size, index => strokes[index].bounds())
  Ink { strokes, dots, tree }
}

// The box around a long diagonal stroke is mostly empty, and every name inside it would have to
// test the stroke. So those are cut into parts, within a budget, and no shorter than an average
// name.
fn add_rivers(edit strokes: List<PackedStroke>, features: [Feature], total_length: Int) {
  longest = max(
    total_length / (extra_strokes_per_feature * features.size),
    features.sum(feature => feature.width) / features.size,
  )

  for feature in features {
    :river(river) = feature.shape else continue
    for i, to in river.course {
      from = river.course[max(i - 1, 0)]
      line = to.minus(from)
      if line.x.abs() + line.y.abs() < longest {
        strokes.push(drawn(from, to, river.half_width))
        continue
      }

      parts = line.length() / longest + 1
      for part in 0..parts {
        (start, end) = (from.toward(to, part, parts), from.toward(to, part + 1, parts))
        strokes.push(drawn(start, end, river.half_width))
      }
    }
  }
}

// Even a hairline has some ink.
inline fn drawn(from: Point, to: Point, radius: Int) -> PackedStroke {
  PackedStroke {
    from_x: i32(from.x),
    from_y: i32(from.y),
    to_x: i32(to.x),
    to_y: i32(to.y),
    reach: i32(max(radius, 1)),
  }
}

// Adds to the penalty of each position of a town's name, for what's under its box.
pub simd fn Ink.charge_town(
  self,
  edit penalties: [u16; lanes],
  boxes: Boxes,
  bounds: PackedBox,
  edit finder: Finder,
) {
  var on_dots: u64 = 0, on_rivers: u64 = 0
  for index in finder.find(@tree, bounds) {
    stroke = @strokes[index]
    var covered = if index < @dots { on_dots } else { on_rivers }
    each_bit(boxes.overlapping(stroke.bounds()) & ~covered, lane => {
      covered |= u64(stroke.unpacked().touches_nearby(boxes.get(lane).rect())) << lane
    })

    if index < @dots { on_dots = covered } else { on_rivers = covered }
  }

  for k in 0..lanes {
    penalties[k] += dot_penalty * u16((on_dots >> k) & 1)
      + river_penalty * u16((on_rivers >> k) & 1)
  }
}

// The same for a river's name. Its boxes usually reach over its own bank, so only the strips that
// its letters fill count.
pub simd fn Ink.charge_river(self, edit spines: Spines, edit finder: Finder) {
  var strips = [Strip { start: Point { x: 0, y: 0 }, axis: Point { x: 0, y: 0 }, length: 0 }; lanes]
  for position in 0..spines.count() {
    for piece in 0..spines.pieces {
      strips[piece] = Strip.new(spines.joint(position, piece), spines.joint(position, piece + 1))
    }

    boxes = spines.boxes(position)
    var is_on_dot = false, is_on_river = false
    for index in finder.find(@tree, spines.bounds[position]) {
      if (if index < @dots { is_on_dot } else { is_on_river }) { continue }
      stroke = @strokes[index].unpacked()
      each_bit(boxes.overlapping(@strokes[index].bounds()), piece => {
        if stroke.touches_strip(strips[piece], spines.height)
            and stroke.touches_nearby(boxes.get(piece).rect()) {
          if index < @dots { is_on_dot = true } else { is_on_river = true }
        }
      })
    }

    spines.penalties[position] += dot_penalty * u16(is_on_dot) + river_penalty * u16(is_on_river)
  }
}

inline fn PackedStroke.unpacked(self) -> Stroke {
  Stroke { from: Point { x: @from_x, y: @from_y }, to: Point { x: @to_x, y: @to_y }, reach: @reach }
}

inline fn PackedStroke.bounds(self) -> PackedBox { pack(@unpacked().bounds()) }

inline fn Stroke.bounds(self) -> Rect { box_around(@from, @to, @reach) }

// The box must overlap the stroke's bounds.
inline fn Stroke.touches_nearby(self, box: Rect) -> Bool {
  if @from == @to {
    nearest = Point {
      x: max(box.left, min(@from.x, box.right)),
      y: max(box.top, min(@from.y, box.bottom)),
    }

    gap = nearest.minus(@from)
    return gap.dot(gap) < @reach * @reach
  }

  // The line misses the box if all four corners are well to one side of it.
  line = @to.minus(@from)
  (upper, lower) = (line.x * (box.top - @from.y), line.x * (box.bottom - @from.y))
  (left, right) = (line.y * (box.left - @from.x), line.y * (box.right - @from.x))
  edge = @reach * line.length()
  (max(upper, lower) - min(left, right) > -edge) & (min(upper, lower) - max(left, right) < edge)
}

// A piece of a spine. Its `length` is rounded up, so that no stroke that's turned to its axis grows
// too long for the math on points.
data Strip { start: Point, axis: Point, length: Int }

inline fn Strip.new(start: Point, end: Point) -> Strip {
  axis = end.minus(start)
  Strip { start, axis, length: (axis.dot(axis) - 1).isqrt() + 1 }
}

// Turns the stroke so that the strip becomes an upright box.
inline fn Stroke.touches_strip(self, strip: Strip, height: Int) -> Bool {
  (from, to) = (@from.minus(strip.start), @to.minus(strip.start))
  (from_side, to_side) = (strip.axis.cross(from), strip.axis.cross(to))
  (top, bottom) = (-(height / 2), height.ceil_div(2))

  // Most strokes are the name's own river, which lies to one side. That takes no division to see.
  is_below = min(from_side, to_side) >= (bottom + @reach) * strip.length
  is_above = max(from_side, to_side) <= (top - @reach) * strip.length
  if is_below | is_above { return false }

  turned = Stroke {
    from: Point { x: strip.axis.dot(from) / strip.length, y: from_side / strip.length },
    to: Point { x: strip.axis.dot(to) / strip.length, y: to_side / strip.length },
    reach: @reach,
  }

  box = Rect { left: 0, top, right: strip.axis.length(), bottom }
  turned.bounds().overlaps(box) and turned.touches_nearby(box)
}
