// What the caller wants named, and the limits on its numbers.

import ./geometry { Point, Rect }
import ./rules { is_within_limits }

// Together, these keep every edge of every label within the 32 bits of a vector lane.
pub const max_coordinate = 1_000_000_000
pub const max_size = 1_000_000

// No name reaches beyond this, since it's within about three sizes of its feature and at most three
// long.
const label_limit = max_coordinate + 7 * max_size

pub const label_range = Rect {
  left: -label_limit,
  top: -label_limit,
  right: label_limit,
  bottom: label_limit,
}

// Inside the package, numbers that have been validated have these types.
pub type Coordinate = i32 where -max_coordinate <= it <= max_coordinate
pub type Side = Int where 1 <= it <= max_size
pub type Radius = Int where 0 <= it <= max_size

// `width` and `height` are the size of the name's box, as if it were printed in a straight line.
// Where names compete for room, the one with the higher `importance` wins.
pub data Feature {
  shape: Shape,
  width: Int,
  height: Int,
  importance: Int = 0,
  given: Given? = none,
}

// A position from an earlier layout, or one that was drawn by hand. A kept name stays there unless
// a pin or a name that outranks it needs the room. A pinned one only yields to another pin.
pub type Given = kept(Placement) | pinned(Placement)

// A town's name is given by its box, and a river's by its spine.
pub type Placement = box(Rect) | spine(List<Point>)

internal fn Feature.is_pinned(self) -> Bool { @given is some(:pinned(_)) }

pub type Shape = town(Town) | river(River)

// `radius` is that of the town's dot, which its name stays clear of.
pub data Town { center: Point, radius: Int = 0 }

// `course` is the river's center line, from either end.
pub data River { course: List<Point>, half_width: Int = 0 }

// `feature` is an index in the caller's list.
pub data InvalidFeature { feature: Int, flaw: Flaw }

pub type Flaw = label_size | symbol_size | coordinate | empty_course

InvalidFeature is Shown {
  fn text(self) -> Text {
    needed: Text = match @flaw {
      :label_size => "a width and a height from 1 to {max_size}"
      :symbol_size => "a radius or a half width from 0 to {max_size}"
      :coordinate => "coordinates from -{max_coordinate} to {max_coordinate}"
      :empty_course => "at least one point in its course"
    }

    "feature {@feature} needs {needed}"
  }
}

// Fails at the first feature that has a flaw.
pub fn validate(features: [Feature]) {
  claim succeeds == every feature in features { is_within_limits(feature) }
  claim if fails InvalidFeature { feature, .. } {
    0 <= feature < features.size and not is_within_limits(features[feature])
  }

  for index, feature in features {
    if feature.flaw() is some(flaw) { fail InvalidFeature { feature: index, flaw } }
  }
}

fn Feature.flaw(self) -> Flaw? {
  claim (result is none) == is_within_limits(self)

  if not (1 <= @width <= max_size and 1 <= @height <= max_size) { return :label_size }
  match @shape {
    :town(town) => symbol_flaw([town.center], town.radius)
    :river(river) => symbol_flaw(river.course, river.half_width)
  }
}

fn symbol_flaw(points: [Point], radius: Int) -> Flaw? {
  if points.is_empty() { return :empty_course }
  if not (0 <= radius <= max_size) { return :symbol_size }
  if not points.all(point => is_in_range(point.x) and is_in_range(point.y)) { return :coordinate }
  none
}

fn is_in_range(coordinate: Int) -> Bool { -max_coordinate <= coordinate <= max_coordinate }
