import ./bench/magnified { magnified }
import ./src/maps {
  AnyCoordinate, AnySize, random_areas, random_map, rect, side_for, town_at, with_givens,
}
import ./src/neighbors { Neighbors }
import ./src/plain_rules { expect_settled, expect_rules }
import ./src/plain_search { grid_place, plain_place }

// `place` would repair a slip of its search, so the rules alone can't show one. A test that checks
// them also compares the layout with the plain search's, which has no repair.

expect place([]) == Layout { labels: [], left_off: [] }

test "options print as a record does, and only mention areas if there are some" {
  expect "{Options {}}" == "Options \{ seed: 0, trials_per_name: 800, frame: none }"

  box = rect(1, 2, 3, 4)
  expect "{Options { seed: -3, frame: box, reserved: [box] }}"
    == "Options \{ seed: -3, trials_per_name: 800, frame: some({box}), reserved: [{box}] }"
}

test "a town on its own gets the best position" {
  layout = place([town_at(100, 50)])
  expect layout.left_off.is_empty()
  expect layout.labels[0].position.boxes == [Rect { left: 103, top: 35, right: 143, bottom: 47 }]
}

test "a name goes to the other side sooner than cross a river" {
  river = River { course: [Point { x: 20, y: -500 }, Point { x: 20, y: 500 }] }
  layout = place([town_at(0, 0), Feature { shape: :river(river), width: 40, height: 12 }])
  expect layout.labels[0].position.boxes[0].right < 0
}

test "a name covers dots sooner than be left off" {
  var features: List<Feature> = [town_at(0, 0, importance: 1)]
  for x in -40..=40 by 8 {
    for y in -16..=16 by 8 { features.push(town_at(x, y)) }
  }

  expect place(features).labels[0].feature == 0
}

test "of many towns on one spot, the four most important are named" {
  importances = [5, Int.max_value(), -3, 7, Int.min_value(), 8, 0, 6]
  layout = place(importances.map(importance => town_at(0, 0, importance)))
  expect layout.labels.map(label => label.feature) == [1, 3, 5, 7]
  expect layout.left_off == [0, 2, 4, 6]
}

test "an invalid feature is refused" {
  expect place([town_at(0, 0), Feature { ..town_at(0, 0), width: 0 }]) fails InvalidFeature {
    feature: 1,
    flaw: :label_size,
  }
}

test "the rules hold on maps from sparse to packed" (seed: Int, crowding: u8, trials: u8) {
  features = random_map(seed, count: 30, side: 2 * (256 - Int(crowding)))
  layout = place(features, Options { seed, trials_per_name: trials })
  expect_rules(features, layout)
  expect_settled(features, layout)
  expect layout == plain_place(features, seed, trials)
}

fn expect_plain_layout(count: Size, seed: Int, crowding: u8, has_frame: Bool) {
  side = side_for(count, crowding)
  features = random_map(seed, count, side)
  frame = if has_frame { Rect { left: 9, top: 9, right: side, bottom: side } } else { none }
  layout = place(features, Options { seed, trials_per_name: 12, frame })
  expect layout == grid_place(features, seed, 12, frame)

  // A false alarm would only cost time, since a repair leaves a good layout as it is.
  expect audit.passes(layout, Job(features, frame))
}

// Names go in batches of 128 and 256, and in waves of 2,048. A second core joins at 800 names, a
// third at 1,200 and a fourth at 1,600.
test "a map at each size where the work is divided gets the plain search's layout" {
  set_time_limit(120s)
  count = each(128, 256, 800, 1200, 1600, 2048, 4096) + each(-1, 0, 1)
  expect_plain_layout(count, seed: count, crowding: 200, has_frame: count % 2 == 0)
}

type LargeCount = Int where 64 <= it <= 900

test "a large map gets the plain search's layout" (
  count: LargeCount,
  seed: Int,
  crowding: u8,
  has_frame: Bool,
) {
  set_time_limit(120s)
  expect_plain_layout(count, seed, crowding, has_frame)
}

test "the rules hold for the largest and smallest labels at the ends of the range" {
  var features = List<Feature>()
  for far in [-1_000_000_000, 1_000_000_000] {
    for size in [1, 1_000_000, 1_000_000] {
      town = Town { center: Point { x: far, y: -far }, radius: size }
      features.push(Feature { shape: :town(town), width: size, height: size })

      river = River { course: [town.center, Point { x: -far, y: -far }], half_width: size }
      features.push(Feature { shape: :river(river), width: 1_000_000, height: size })
    }
  }

  layout = place(features)
  expect_rules(features, layout)
  expect layout.left_off.is_empty() and layout == plain_place(features, seed: 0, trials: 800)
}

test "a pile that's too deep for lists of neighbors gets the plain search's layout" {
  set_time_limit(120s)
  features = random_map(seed: 1, count: 30, side: 60)
    + List.filled_by(1100, i => town_at(i % 9, i % 7, i % 5))
  expect Neighbors.find(Roster.new(features)) is none
  expect place(features, Options { trials_per_name: 9 }) == grid_place(features, seed: 0, trials: 9)
}

// Somewhere in this range, the scores outgrow their lanes and the grid takes over.
test "a map in any units gets the plain search's layout" (seed: Int, bits: u8) {
  features =
    random_map(seed, count: 12, side: 100).map(feature => magnified(feature, 1 << (bits % 14)))
  expect place(features, Options { seed, trials_per_name: 40 }) == plain_place(features, seed, 40)
}

test "the seed decides the map" {
  features = random_map(seed: 1, count: 60, side: 200)
  expect place(features, Options { seed: 5 }) == place(features, Options { seed: 5 })
  expect place(features, Options { seed: 5 }) != place(features, Options { seed: 6 })
}

test "the rules hold in a frame, and no name crosses it" (seed: Int, right: u8, bottom: u8) {
  features = random_map(seed, count: 30, side: 250)
  frame = Rect { left: 20, top: 30, right, bottom }
  layout = place(features, Options { seed, trials_per_name: 40, frame })
  expect_rules(features, layout, frame)
  expect_settled(features, layout, frame)
  expect layout == plain_place(features, seed, 40, frame)
  for label in layout.labels {
    for box in label.position.boxes {
      expect box.left >= 20 and box.top >= 30 and box.right <= right and box.bottom <= bottom
    }
  }
}

test "a frame turns names inward, and leaves off those of features outside it" {
  river = River { course: [Point { x: -1_000_000, y: 80 }, Point { x: 9_000_000, y: 80 }] }
  features = [
    town_at(99, 1),
    town_at(101, 40),
    Feature { shape: :river(river), width: 40, height: 12 },
  ]
  layout = place(features, Options { frame: Rect { left: 0, top: 0, right: 100, bottom: 100 } })
  expect layout.left_off == [1]
  expect layout.labels[0].position.boxes == [Rect { left: 56, top: 4, right: 96, bottom: 16 }]
}

test "a frame as large as an Int allows changes nothing" {
  features = random_map(seed: 1, count: 30, side: 250)
  (low, high) = (Int.min_value(), Int.max_value())
  frame = Rect { left: low, top: low, right: high, bottom: high }
  expect place(features, Options { frame }) == place(features)
}

// It's a town if it has just one point.
data AnyFeature {
  first: (AnyCoordinate, AnyCoordinate),
  rest: List<(AnyCoordinate, AnyCoordinate)>,
  sizes: (AnySize, AnySize, AnySize),
  importance: Int,
}

fn AnyFeature.feature(self) -> Feature {
  course = ([@first].list() + @rest).map(((x, y)) => Point { x, y })
  (width, height, thickness) = @sizes
  shape: Shape = if course.size == 1 {
    :town(Town { center: course[0], radius: thickness - 1 })
  } else {
    :river(River { course, half_width: thickness - 1 })
  }

  Feature { shape, width, height, importance: @importance }
}

test "the rules hold for any features within the limits" (
  drawn: [AnyFeature; 5],
  frame: Rect?,
  seed: Int,
) {
  features = drawn.map(it => it.feature())
  layout = place(features, Options { seed, trials_per_name: 20, frame })
  expect_rules(features, layout, frame)
  expect_settled(features, layout, frame)
  expect layout == plain_place(features, seed, 20, frame)
}

fn expect_revision(features: [Feature], options: Options) {
  (frame, areas) = (options.frame, options.reserved)
  (job, roster) = (Job(features, frame, areas), Roster(features, frame))
  unrepaired = output.assemble(job, roster, arrange(job, roster, options))
  expect_rules(features, unrepaired, frame, areas)
  expect_settled(features, unrepaired, frame, areas)
  expect audit.passes(unrepaired, job) and place(features, options) == unrepaired
}

test "the rules hold with any mix of kept names, pins and areas" (
  seed: Int,
  crowding: u8,
  has_frame: Bool,
) {
  set_time_limit(120s)
  side = side_for(30, crowding)
  frame = if has_frame { rect(-9, -9, side + 30, side) } else { none }
  options = Options {
    seed,
    trials_per_name: crowding % 20,
    frame,
    reserved: random_areas(seed, side),
  }

  expect_revision(with_givens(random_map(seed, count: 30, side), seed), options)
}

test "the rules hold in a revision of several batches, and of a pile" {
  set_time_limit(120s)
  (seed, side) = (each(1, 2, 3), each(60, 600))
  options = Options { seed, trials_per_name: 8, reserved: random_areas(seed, side: 600) }
  expect_revision(with_givens(random_map(seed, count: 600, side), seed), options)
}
