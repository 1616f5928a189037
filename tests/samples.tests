// Helpers for small maps whose answers were worked out by hand.

import labelplacer { Feature, Given, Layout, Options, Point, Reason, Rect, Town, Unused, place }
import /src/maps { rect, river_along }

pub fn town(
  x: Int = 100,
  y: Int = 50,
  importance: Int = 1,
  width: Int = 50,
  radius: Int = 2,
  given: Given? = none,
) -> Feature {
  shape = Town { center: Point { x, y }, radius }
  Feature { shape: :town(shape), width, height: 12, importance, given }
}

// The best position of `town()`, and a frame that none of its others fits.
pub const upper_right = rect(103, 35, 153, 47)
pub const tight = rect(100, 35, 153, 50)

pub fn kept(box: Rect = upper_right) -> Given { :kept(:box(box)) }
pub fn pinned(box: Rect = upper_right) -> Given { :pinned(:box(box)) }

pub fn river(points: [(Int, Int)], half_width: Int = 0, importance: Int = 1) -> Feature {
  Feature { ..river_along(points, half_width), importance }
}

// A test runs with each of a hundred seeds, both with the usual trials and with none.
pub fn each_search(frame: Rect? = none, reserved: [Rect] = []) -> Options {
  Options { seed: each(0..100), trials_per_name: each(800, 0), frame, reserved }
}

// Returns none if the name is left off.
pub fn box_of(layout: Layout, feature: Size) -> Rect? {
  layout.labels.first_where(label => label.feature == feature).map(label => label.position.boxes[0])
}

pub fn spine_of(layout: Layout, feature: Size) -> List<Point> {
  label = layout.labels.first_where(it => it.feature == feature) else panic("the name is left off")
  label.position.spine else panic("a river's name has a spine")
}

// Places a river on an empty map. Returns none if its name is left off.
pub fn spine_alone(feature: Feature, frame: Rect? = none) -> List<Point>? {
  layout = place([feature], Options { frame })
  if layout.left_off == [0] { none } else { layout.labels[0].position.spine }
}

// That of a name which is 80 by 12.
pub fn level_spine(left: Int, y: Int) -> List<Point> {
  List.filled_by(6, i => Point { x: left + 16 * i, y })
}

// Returns a report of one given position that wasn't used.
pub fn only(feature: Size, reason: Reason) -> List<Unused> { [Unused { feature, reason }] }
