import labelplacer { Feature, InvalidFeature, Layout, Options, Rect, place }
import random
import /bench/fates { fates }
import /src/maps {
  random_areas, random_map, rect, river_along, side_for, with_givens, with_lookalikes,
}
import /src/plain { collide }
import /src/plain_givens { plain_verdict }
import /src/plain_rules { expect_rules }
import /src/plain_search { plain_place }
import ./samples { each_search, kept, only, pinned, tight, town }

fn all_orders(features: [Feature]) -> List<List<Feature>> {
  if features.is_empty() { return [[]] }
  all_orders(features[1..]).flat_map(rest => {
    List.filled_by(features.size, at => rest[..at] + [features[0]] + rest[at..])
  })
}

// Returns the layout of the list as it's given.
fn same_in_all_orders(features: [Feature], options: Options) -> Layout {
  layout = place(features, options)
  for other in all_orders(features) {
    expect fates(other, place(other, options)) == fates(features, layout)
  }

  layout
}

fn boxes_of(layout: Layout) -> List<(Size, Rect)> {
  layout.labels.map(label => (label.feature, label.position.boxes[0]))
}

test "of two equals that need the same room, the same one gets it in both orders" {
  layout = same_in_all_orders([town(), town(width: 49)], each_search(tight))
  expect boxes_of(layout) == [(0, rect(103, 35, 153, 47))]
    or boxes_of(layout) == [(1, rect(103, 35, 152, 47))]
}

test "of two names that need the same room, the more important gets it in both orders" {
  layout = same_in_all_orders([town(), town(importance: 9, width: 49)], each_search(tight))
  expect boxes_of(layout) == [(1, rect(103, 35, 152, 47))] and layout.left_off == [0]
}

test "three towns on one spot have the same boxes in all six orders" {
  expect same_in_all_orders([town(), town(width: 49), town(width: 40)], each_search()).labels.size
    == 3
}

test "of two towns that only differ in where they are, the same one is named in both orders" {
  layout = same_in_all_orders([town(), town(x: 101)], each_search(rect(100, 35, 154, 50)))
  expect boxes_of(layout) == [(0, rect(103, 35, 153, 47))]
    or boxes_of(layout) == [(1, rect(104, 35, 154, 47))]
}

test "of two exact copies, one is named and the other is left off" {
  layout = place([town(), town()], each_search(tight))
  expect layout.left_off.size == 1
  expect boxes_of(layout) == [(1 - layout.left_off[0], rect(103, 35, 153, 47))]
}

test "two rivers on one line have the same spines in both orders" {
  rivers = [river_along([(0, 100), (400, 100)]), river_along([(0, 100), (200, 100), (400, 100)])]
  features = rivers.map(river => Feature { ..river, importance: 1 })
  expect same_in_all_orders(features, each_search()).labels.size == 2
}

test "a refusal names the first flawed feature in the caller's list" {
  (features, options) = ([town(), town(width: 0), river_along([])], each_search())
  expect place(features, options) fails InvalidFeature { feature: 1, flaw: :label_size }
  expect place(features.reversed(), options) fails InvalidFeature {
    feature: 0,
    flaw: :empty_course,
  }
}

fn shuffled(features: [Feature], seed: Int) -> List<Feature> {
  var rng = random.new(seed), reordered = copy features
  rng.shuffle(edit reordered)
  reordered
}

fn random_options(seed: Int, side: Int, trials: u8, has_frame: Bool) -> Options {
  frame = if has_frame { rect(-9, -9, side + 30, side) } else { none }
  Options { seed, trials_per_name: trials % 20, frame, reserved: random_areas(seed, side) }
}

test "a map with many lookalikes is the same in any order" (
  seed: Int,
  crowding: u8,
  trials: u8,
  has_frame: Bool,
) {
  side = side_for(30, crowding)
  options = random_options(seed, side, trials, has_frame)
  features = with_lookalikes(random_map(seed, count: 12, side), 18, seed)
  other = shuffled(features, seed)
  layout = place(other, options)
  expect fates(other, layout) == fates(features, place(features, options))
  expect_rules(other, layout, options.frame, options.reserved)
  expect layout == plain_place(other, seed, trials % 20, options.frame, options.reserved)
}

test "a pile that's too deep for lists of neighbors is the same in any order" {
  set_time_limit(120s)
  features = with_lookalikes(random_map(seed: 1, count: 12, side: 60), 1100, seed: 1)
  (other, options) = (shuffled(features, seed: 1), Options { trials_per_name: 9 })
  expect fates(other, place(other, options)) == fates(features, place(features, options))
}

test "a revision of three towns on one spot is the same in all six orders" {
  features = [
    town(given: kept(rect(47, 53, 97, 65))),
    town(width: 49, given: pinned(rect(0, 0, 49, 12))),
    town(width: 40),
  ]

  layout = same_in_all_orders(features, each_search())
  expect layout.labels.size == 3 and boxes_of(layout)[0] == (0, rect(47, 53, 97, 65))
  expect layout.unused == only(1, :unfit)
}

fn in_upper_right(width: Int, is_pinned: Bool) -> Feature {
  box = rect(103, 35, 103 + width, 47)
  town(width: width, given: if is_pinned { pinned(box) } else { kept(box) })
}

// Rules 8 and 9 outrank the rule on order here.
test "of two rivals, the earlier in the list still stays" {
  (is_pinned, widths) = (each(false, true), each([50, 49], [49, 50]))
  layout = place(widths.map(width => in_upper_right(width, is_pinned)), each_search())
  expect boxes_of(layout)[0] == (0, rect(103, 35, 103 + widths[0], 47))
  expect layout.unused == only(1, :displaced)
}

test "the order of two rivals doesn't matter if a more important pin has their room" {
  is_pinned = each(false, true)
  pin = Feature { ..in_upper_right(40, is_pinned: true), importance: 9 }
  features = [in_upper_right(50, is_pinned), in_upper_right(49, is_pinned), pin]
  expect same_in_all_orders(features, each_search()).unused.map(it => it.feature) == [0, 1]
}

test "a pin and a kept name aren't rivals" {
  features = [in_upper_right(50, is_pinned: false), in_upper_right(49, is_pinned: true)]
  layout = same_in_all_orders(features, each_search())
  expect layout.unused == only(0, :displaced)
}

// Returns a random order in which each name is still after its earlier rivals, but for exact
// copies.
fn shuffled_but_for_rivals(features: [Feature], options: Options) -> List<Feature> {
  verdicts = features.map(feature => plain_verdict(feature, options.frame, options.reserved))
  var rng = random.new(options.seed), order = List<Size>()
  for index, feature in features {
    last_rival = order.find_last_where(other => {
      verdicts[index] is :usable(mine)
        and verdicts[other] is :usable(theirs)
        and collide(mine.boxes, theirs.boxes)
        and features[other].importance == feature.importance
        and (features[other].given is some(:pinned(_))) == (feature.given is some(:pinned(_)))
        and features[other] != feature
    })

    order.insert(rng.between((last_rival else -1) + 1, order.size), index)
  }

  order.map(index => features[index])
}

fn expect_same_revision(count: Size, side: Int, options: Options) {
  seed = options.seed
  fresh = with_lookalikes(random_map(seed, count: count / 2, side), count / 4, seed)
  features = with_lookalikes(with_givens(fresh, seed), count / 4, ~seed)
  other = shuffled_but_for_rivals(features, options)
  expect fates(other, place(other, options)) == fates(features, place(features, options))
}

test "a revision is the same in any order that leaves rivals in theirs" (
  seed: Int,
  crowding: u8,
  trials: u8,
  has_frame: Bool,
) {
  side = side_for(40, crowding)
  expect_same_revision(count: 40, side, random_options(seed, side, trials, has_frame))
}

test "a large or piled revision is the same in any order that leaves rivals in theirs" {
  set_time_limit(120s)
  (seed, side) = (each(1, 2, 3), each(60, 600))
  expect_same_revision(count: 600, side, random_options(seed, side, trials: 8, has_frame: false))
}
