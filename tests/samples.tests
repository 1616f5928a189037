// Helpers for small maps whose answers were worked out by hand.

import labelplacer { Feature, Layout, Options, Point, Rect }
import /src/maps { river_along, town_at }

pub fn town(x: Int, y: Int, importance: Int = 1) -> Feature {
  Feature { ..town_at(x, y, importance), width: 50 }
}

pub fn river(points: [(Int, Int)], half_width: Int = 0, importance: Int = 1) -> Feature {
  Feature { ..river_along(points, half_width), importance }
}

// A test runs with each of a hundred seeds, both with the usual trials and with none.
pub fn each_search(frame: Rect? = none) -> Options {
  Options { seed: each(0..100), trials_per_name: each(800, 0), frame }
}

pub fn spine_of(layout: Layout, feature: Size) -> List<Point> {
  label = layout.labels.first_where(it => it.feature == feature) else panic("the name is left off")
  label.position.spine else panic("a river's name has a spine")
}

// That of a name which is 80 by 12.
pub fn level_spine(left: Int, y: Int) -> List<Point> {
  List.filled_by(6, i => Point { x: left + 16 * i, y })
}
