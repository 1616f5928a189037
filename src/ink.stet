// The dots and rivers that are already on the map, which a name would rather not be printed over.

import ./box_tree { BoxTree }
import ./features { Feature, River }
import ./geometry { Point }
import ./packed { Boxes, PackedBox, each_bit, lanes, nowhere }
import ./roster { Name }
import ./spines { Spines }
import ./stencils { Stencil }
import ./strokes { Strips, Stroke }

// Each is more than a position can lose for its style, so a clean one always looks better.
pub const dot_penalty = 450
pub const river_penalty = 260

const extra_strokes_per_feature = 64

// Where a group of names has more bundles near it than this, as in a pile of towns, it's quicker to
// look for just one under each box.
const most_bundles = 1024

pub type Ink { layers: [Layer; 2] }

pub fn Ink.new(features: [Feature]) -> Ink {
  Ink { layers: [Layer.of_dots(features), Layer.of_rivers(features)] }
}

// Returns the penalties of a river's positions, with what they pay for others' ink added.
pub fn Ink.river_penalties(self, feature: u32, spines: Spines) -> List<u16> {
  var penalties = copy spines.penalties
  for layer in @layers {
    layer.search(spines.bounds, (position, nearby) => {
      penalties[position] += layer.river_charge(feature, spines, position, nearby)
    })
  }

  penalties
}

// Adds what they pay for ink to the penalties of the towns among some names.
pub inline fn Ink.charge_towns(self, edit names: [Name], stencils: [Stencil]) {
  areas = names.map(name => name.town_bounds(stencils))
  for layer in @layers {
    layer.search(areas, (i, nearby) => {
      edit name = names[i]
      if name.is_river or name.count == 0 { return }
      boxes = name.town_boxes(stencils)
      layer.charge_town(edit name.penalties, boxes, nearby)
    })
  }
}

// The dots are one layer, and the rivers another. One that's given many times is only kept once,
// since a position that just misses it would have to test every copy.
//
// The tree has a box for each *bundle* of strokes. Those follow one another along a river, which
// keeps its tree small, and a river's last stroke is repeated to fill its last bundle.
//
// A bundle doesn't count against the name of the feature in `owners`. A river that's given twice
// has no owner, since to each of its names it's also another's. Nor has a dot, which its name never
// touches.
type Layer {
  strokes: List<Stroke>,
  owners: List<u32?>,
  bundle_size: BundleSize,
  tree: BoxTree,
  penalty: u16,
}

const river_bundle_size = 4

type BundleSize = Int where 1 <= it <= river_bundle_size

fn Layer.of_dots(features: [Feature]) -> Layer {
  var strokes = Set<Stroke>()
  for feature in features {
    if feature.shape is :town(town) {
      strokes.add(Stroke.new(town.center, town.center, town.radius))
    }
  }

  Layer.new(strokes.keys(), List.filled(strokes.size, none), bundle_size: 1, penalty: dot_penalty)
}

fn Layer.of_rivers(features: [Feature]) -> Layer {
  var strokes = List<Stroke>(), owners = List<u32?>(), total_length = 0, points = 0
  for feature in features {
    :river(river) = feature.shape else continue
    points += river.course.size.round_up(river_bundle_size)
    for i in 1..river.course.size {
      total_length += river.course[i].minus(river.course[i - 1]).length()
    }
  }

  strokes.reserve(points)
  if points > 0 {
    add_rivers(edit strokes, edit owners, features, total_length)
  }

  Layer.new(strokes, owners, river_bundle_size, river_penalty)
}

fn Layer.new(
  take strokes: List<Stroke>,
  take owners: List<u32?>,
  bundle_size: BundleSize,
  penalty: u16,
) -> Layer {
  tree =
    BoxTree.new(strokes.size / bundle_size, index => bounds_of(strokes.chunk(index, bundle_size)))
  Layer { strokes, owners, bundle_size, tree, penalty }
}

// The box around a long diagonal stroke is mostly empty, and every name inside it would have to
// test the stroke. So those are cut into parts, within a budget, and no shorter than an average
// name.
fn add_rivers(
  edit strokes: List<Stroke>,
  edit owners: List<u32?>,
  features: [Feature],
  total_length: Int,
) {
  longest = max(
    total_length / (extra_strokes_per_feature * features.size),
    features.sum(feature => feature.width) / features.size,
  )

  for river, owner in distinct_rivers(features) {
    for i, to in river.course {
      from = river.course[max(i - 1, 0)]
      line = to.minus(from)
      if line.x.abs() + line.y.abs() < longest {
        strokes.push(Stroke.new(from, to, river.half_width))
        continue
      }

      parts = line.length() / longest + 1
      for part in 0..parts {
        (start, end) = (cut(from, to, part, parts), cut(from, to, part + 1, parts))
        strokes.push(Stroke.new(start, end, river.half_width))
      }
    }

    strokes.grow_to(strokes.size.round_up(river_bundle_size), strokes[strokes.size - 1])
    owners.grow_to(strokes.size / river_bundle_size, owner)
  }
}

// Returns each river with its feature, or with none if it has several.
fn distinct_rivers(features: [Feature]) -> Map<River, u32?> {
  var rivers = Map<River, u32?>()
  for index, feature in features {
    :river(river) = feature.shape else continue
    edit owner = rivers.get_or_insert(river, u32(index))
    if owner != u32(index) { owner = none }
  }

  rivers
}

// Returns the whole point that's nearest to `part / parts` of the way along a line. So even a
// hairline's ink still covers its true course.
fn cut(from: Point, to: Point, part: Int, parts: Int) -> Point {
  Point {
    x: from.x + (2 * (to.x - from.x) * part + parts).floor_div(2 * parts),
    y: from.y + (2 * (to.y - from.y) * part + parts).floor_div(2 * parts),
  }
}

inline fn bounds_of(strokes: [Stroke]) -> PackedBox {
  var bounds = nowhere
  for stroke in strokes { bounds = bounds.union(stroke.bounds()) }
  bounds
}

inline fn Layer.bundle(self, index: Size) -> [Stroke] { @strokes.chunk(index, @bundle_size) }

inline fn Layer.search(self, areas: [PackedBox], visit: fn(Size, [u32]?)) {
  @tree.search_occupied(index => bounds_of(@bundle(index)), areas, most_bundles, visit)
}

// Adds to the penalty of each position of a town's name that has ink under its box.
simd fn Layer.charge_town(self, edit penalties: [u16; lanes], boxes: Boxes, nearby: [u32]?) {
  var covered: u64 = 0
  if nearby is some(bundles) {
    for index in bundles {
      for stroke in @bundle(index) { covered |= stroke.touched(boxes, ~covered) }
    }
  } else {
    covered = @covered_in_a_crowd(boxes)
  }

  for k in 0..lanes { penalties[k] += @penalty * u16((covered >> k) & 1) }
}

fn Layer.covered_in_a_crowd(self, boxes: Boxes) -> u64 {
  var covered: u64 = 0
  for k in 0..lanes {
    is_covered = @tree.any_in(
      boxes.get(k),
      index => @bundle(index).any(stroke => stroke.touched(boxes, u64(1) << k) != 0),
    )
    covered |= u64(is_covered) << k
  }

  covered
}

// Returns the penalty for others' ink under one position of a feature's name. Its boxes are much
// larger than a name that slants, so only the strips that its letters fill count.
simd fn Layer.river_charge(
  self,
  feature: u32,
  spines: Spines,
  position: Size,
  nearby: [u32]?,
) -> u16 {
  (boxes, strips) = (spines.boxes(position), Strips.new(spines, position))
  bundles = nearby else return @river_charge_in_a_crowd(feature, boxes, strips)
  for index in bundles {
    if @owners[index] == feature { continue }
    for stroke in @bundle(index) {
      if strips.are_touched(boxes, stroke) { return @penalty }
    }
  }

  0
}

fn Layer.river_charge_in_a_crowd(self, feature: u32, boxes: Boxes, strips: Strips) -> u16 {
  is_covered = @tree.any_in(boxes.bounds(), index => {
    @owners[index] != feature and @bundle(index).any(stroke => strips.are_touched(boxes, stroke))
  })

  @penalty * u16(is_covered)
}
