import labelplacer { Feature, InvalidFeature, Layout, Options, Rect, place }
import random
import /bench/fates { fates }
import /src/maps { random_areas, random_map, rect, river_along, side_for, town_at, with_lookalikes }
import /src/plain_rules { expect_rules }
import /src/plain_search { plain_place }

fn town(width: Int, x: Int = 100) -> Feature { Feature { ..town_at(x, 50, importance: 1), width } }

// Only the upper right of a town at (100, 50) fits this frame.
const tight = rect(100, 35, 153, 50)

fn each_options(frame: Rect? = none) -> Options {
  Options { seed: each(0, 1), trials_per_name: each(800, 0), frame }
}

fn all_orders(features: [Feature]) -> List<List<Feature>> {
  if features.is_empty() { return [[]] }
  all_orders(features[1..]).flat_map(rest => {
    List.filled_by(features.size, at => rest[..at] + [features[0]] + rest[at..])
  })
}

// Returns the layout of the list as it's given.
fn same_in_all_orders(features: [Feature], options: Options) -> Layout {
  layout = place(features, options)
  for other in all_orders(features) {
    expect fates(other, place(other, options)) == fates(features, layout)
  }

  layout
}

fn boxes_of(layout: Layout) -> List<(Size, Rect)> {
  layout.labels.map(label => (label.feature, label.position.boxes[0]))
}

test "of two equals that need the same room, the same one gets it in both orders" {
  layout = same_in_all_orders([town(50), town(49)], each_options(tight))
  expect boxes_of(layout) == [(0, rect(103, 35, 153, 47))]
    or boxes_of(layout) == [(1, rect(103, 35, 152, 47))]
}

test "the more important of the two gets it in both orders" {
  layout =
    same_in_all_orders([town(50), Feature { ..town(49), importance: 9 }], each_options(tight))
  expect boxes_of(layout) == [(1, rect(103, 35, 152, 47))] and layout.left_off == [0]
}

test "three towns on one spot have the same boxes in all six orders" {
  expect same_in_all_orders([town(50), town(49), town(40)], each_options()).labels.size == 3
}

test "of two towns that only differ in where they are, the same one is named in both orders" {
  layout = same_in_all_orders([town(50), town(50, x: 101)], each_options(rect(100, 35, 154, 50)))
  expect boxes_of(layout) == [(0, rect(103, 35, 153, 47))]
    or boxes_of(layout) == [(1, rect(104, 35, 154, 47))]
}

test "of two exact copies, one is named and the other is left off" {
  layout = place([town(50), town(50)], each_options(tight))
  expect layout.left_off.size == 1
  expect boxes_of(layout) == [(1 - layout.left_off[0], rect(103, 35, 153, 47))]
}

test "two rivers on one line have the same spines in both orders" {
  rivers = [river_along([(0, 100), (400, 100)]), river_along([(0, 100), (200, 100), (400, 100)])]
  features = rivers.map(river => Feature { ..river, importance: 1 })
  expect same_in_all_orders(features, each_options()).labels.size == 2
}

test "a refusal names the first flawed feature in the caller's list" {
  (features, options) = ([town(50), town(0), river_along([])], each_options())
  expect place(features, options) fails InvalidFeature { feature: 1, flaw: :label_size }
  expect place(features.reversed(), options) fails InvalidFeature {
    feature: 0,
    flaw: :empty_course,
  }
}

fn shuffled(features: [Feature], seed: Int) -> List<Feature> {
  var rng = random.new(seed), reordered = copy features
  rng.shuffle(edit reordered)
  reordered
}

fn random_options(seed: Int, side: Int, trials: u8, has_frame: Bool) -> Options {
  frame = if has_frame { rect(-9, -9, side + 30, side) } else { none }
  Options { seed, trials_per_name: trials % 20, frame, reserved: random_areas(seed, side) }
}

test "a map with many lookalikes is the same in any order" (
  seed: Int,
  crowding: u8,
  trials: u8,
  has_frame: Bool,
) {
  side = side_for(30, crowding)
  options = random_options(seed, side, trials, has_frame)
  features = with_lookalikes(random_map(seed, count: 12, side), 18, seed)
  other = shuffled(features, seed)
  layout = place(other, options)
  expect fates(other, layout) == fates(features, place(features, options))
  expect_rules(other, layout, options.frame, options.reserved)
  expect layout == plain_place(other, seed, trials % 20, options.frame, options.reserved)
}

test "so is a pile that's too deep for lists of neighbors" {
  set_time_limit(120s)
  features = with_lookalikes(random_map(seed: 1, count: 12, side: 60), 1100, seed: 1)
  (other, options) = (shuffled(features, seed: 1), Options { trials_per_name: 9 })
  expect fates(other, place(other, options)) == fates(features, place(features, options))
}
