import random
import ./features { River, Town }
import ./geometry { Point, Rect, box_around }
import ./maps { odd_river, random_map, town_at, with_lookalikes }
import ./measures { distance_to_box, distance_to_letters }
import ./packed { pack }
import ./plain_ink
import ./plain_roster
import ./plain_towns { town_candidates }
import ./positions { Position, max_style_penalty }
import ./roster { Roster, least_worth }

expect max_style_penalty < min(dot_penalty, river_penalty)
expect max_style_penalty + dot_penalty + river_penalty < least_worth

const diagonal = Feature {
  shape: :river(River {
    course: [Point { x: -1000, y: -1000 }, Point { x: 1000, y: 1000 }],
    half_width: 2,
  }),
  width: 40,
  height: 12,
}

// It must be the same whether the bundles are listed or not. By default the name owns no ink.
fn Ink.penalty(self, position: Position, height: Int, feature: u32 = u32.max_value()) -> Int {
  var listed = [u16(0); lanes], unlisted = [u16(0); lanes]
  for layer in @layers {
    if position.spine is some(spine) {
      var spines = Spines.new(spine.size - 1, height, capacity: 1)
      spines.offer(spine, penalty: 0, frame: none)
      layer.search(spines.bounds, (_, nearby) => {
        listed[0] += layer.river_charge(feature, spines, 0, nearby)
      })

      unlisted[0] += layer.river_charge(feature, spines, 0, none)
    } else {
      var boxes = Boxes {}
      for lane in 0..lanes { boxes.set(lane, pack(position.boxes[0])) }
      layer.search([boxes.bounds()], (_, nearby) => layer.charge_town(edit listed, boxes, nearby))
      layer.charge_town(edit unlisted, boxes, none)
    }
  }

  expect listed == unlisted
  listed[0]
}

fn level_name(left: Int, top: Int) -> Position {
  Position { boxes: [Rect { left, top, right: left + 40, bottom: top + 12 }] }
}

fn slanted_name(x: Int, y: Int) -> Position {
  (start, end) = (Point { x, y }, Point { x: x + 30, y: y + 30 })
  Position { boxes: [box_around(start, end, 6)], spine: [start, end].list() }
}

test "a level name pays for the dot and the river under it" {
  ink = Ink.new([diagonal, town_at(30, 5)])
  expect ink.penalty(level_name(0, 0), 12) == dot_penalty + river_penalty
  expect ink.penalty(level_name(20, 0), 12) == dot_penalty
  expect ink.penalty(level_name(114, 100), 12) == river_penalty
  expect ink.penalty(level_name(115, 100), 12) == 0
}

test "a slanted name pays only for what's under its letters" {
  ink = Ink.new([diagonal, town_at(130, 100)])
  expect ink.penalty(slanted_name(6, -6), 12) == 0
  expect ink.penalty(slanted_name(3, -3), 12) == river_penalty
  expect ink.penalty(slanted_name(100, 100), 12) == river_penalty
  expect ink.penalty(slanted_name(120, 90), 12) == dot_penalty
}

// Returns a point near a river's course, or near its bank.
fn somewhere_along(river: River, edit rng: random.Rng) -> Point {
  index = rng.below(river.course.size)
  point = river.course[max(index - 1, 0)].toward(river.course[index], rng.below(100), 99)
  reach = river.half_width + 10
  point.plus(Point { x: rng.between(-reach, reach), y: rng.between(-reach, reach) })
}

// Rounding may decide within 2 units of a bank, unless the course runs right through the name.
fn expect_true_charge(penalty: Int, distance: F64, half_width: Int) {
  if distance == 0.0 or distance < F64(half_width - 2) { expect penalty == river_penalty }
  if distance > F64(half_width + 2) { expect penalty == 0 }
}

test "a box pays for any river by its true distance from the course" (seed: Int) {
  (feature, _) = odd_river(seed)
  :river(river) = feature.shape else panic("the feature is a river")
  ink = Ink.new([feature])
  var rng = random.new(seed)
  for _ in 0..20 {
    corner = somewhere_along(river, edit rng)
    size = Point { x: [-40, -1, 1, 40][rng.below(4)], y: [-12, -1, 1, 12][rng.below(4)] }
    box = box_around(corner, corner.plus(size), 0)
    penalty = ink.penalty(Position { boxes: [box] }, box.height())
    expect_true_charge(penalty, distance_to_box(river.course, box), river.half_width)
  }
}

// Returns a straight name of one piece, from tiny to huge and at any slant.
fn any_name_from(start: Point, edit rng: random.Rng) -> (List<Point>, Int) {
  most = [2, 20, 3000, 700_000][rng.below(4)]
  end = start.plus(Point { x: rng.between(1, most), y: rng.between(-most, most) })
  ([start, end], rng.between(1, most))
}

fn Ink.penalty_along(self, spine: [Point], height: Int) -> Int {
  @penalty(Position { boxes: [], spine }, height)
}

test "the letters of a river's name pay for any river by their true distance from the course" (
  seed: Int,
) {
  (feature, _) = odd_river(seed)
  :river(river) = feature.shape else panic("the feature is a river")
  ink = Ink.new([feature])
  var rng = random.new(seed)
  for _ in 0..20 {
    (spine, height) = any_name_from(somewhere_along(river, edit rng), edit rng)
    distance = distance_to_letters(river.course, spine, height)
    expect_true_charge(ink.penalty_along(spine, height), distance, river.half_width)
  }
}

test "a hairline that's cut into parts counts if it just clips a name's corner" (seed: Int) {
  var rng = random.new(seed)
  river = River { course: [Point { x: 0, y: 0 }, Point { x: 9000, y: rng.between(-900, 900) }] }
  ink = Ink.new([Feature { ..diagonal, shape: :river(river) }])
  for _ in 0..200 {
    start = somewhere_along(river, edit rng)
    spine = [start, start.plus(Point { x: rng.between(1, 9), y: rng.between(-9, 9) })]
    expect_true_charge(ink.penalty_along(spine, 5), distance_to_letters(river.course, spine, 5), 0)
  }
}

// A position that paid for a dot that it misses could lose to one in the water.
test "letters pay for a dot just if it reaches them" (seed: Int) {
  var rng = random.new(seed)
  (spine, height) = any_name_from(Point { x: 0, y: 0 }, edit rng)
  center = Point { x: rng.between(-height, height) / 2, y: rng.between(-height, height) / 2 }
  distance = distance_to_letters([center], spine, height)
  radius = max(distance.to_int_clamped(0, 999_999) + rng.below(2), 1)
  ink = Ink.new([Feature { ..diagonal, shape: :town(Town { center, radius }) }])
  if distance >= F64(radius) { expect ink.penalty_along(spine, height) == 0 }
  if distance < F64(radius) - 0.25 { expect ink.penalty_along(spine, height) == dot_penalty }
}

test "a river's name never pays for its own river" (seed: Int) {
  (feature, _) = odd_river(seed)
  expect Roster.new([feature]).penalties(0).all(penalty => penalty <= max_style_penalty)
}

test "a river's name pays for a copy of its river that's another feature's" {
  spine: List<Point> = [Point { x: 0, y: 0 }, Point { x: 30, y: 30 }]
  position = Position { boxes: [], spine }
  expect Ink.new([diagonal]).penalty(position, 12, feature: 0) == 0
  expect Ink.new([diagonal, diagonal]).penalty(position, 12, feature: each(0, 1)) == river_penalty
}

test "a town's name never pays for its own dot" (radius: u8, width: u8, height: u8) {
  town = Town { center: Point { x: 0, y: 0 }, radius }
  feature = Feature { shape: :town(town), width: Int(width) + 1, height: Int(height) + 1 }
  ink = Ink.new([feature])
  for candidate in town_candidates(town, feature.width, feature.height) {
    expect ink.penalty(candidate.position, feature.height) == 0
  }
}

test "a long river is cut into joined parts, within the budget" {
  from = Point { x: -1_000_000_000, y: -1_000_000_000 }
  to = Point { x: 1_000_000_000, y: 999_999_999 }
  ink = Layer.of_rivers([
    Feature { ..diagonal, shape: :river(River { course: [from, to], half_width: 3 }) },
  ])

  // The first stroke is a dot at the river's source, and the last two only fill a bundle.
  parts = ink.strokes[1..66]
  expect ink.strokes[66..] == [parts[64], parts[64]]
  expect parts[0].from() == from and parts[64].to() == to
  for i in 1..parts.size { expect parts[i].from() == parts[i - 1].to() }
}

test "every position pays what it does in the plain version" (seed: Int, crowding: u8) {
  features = with_lookalikes(random_map(seed, count: 8, side: 256 - Int(crowding)), 4, seed)
  (ink, model) = (Ink.new(features), plain_ink.Ink.new(features))
  roster = plain_roster.Roster.new(features)
  for index, name in roster.names {
    height = features[index].height
    for candidate in roster.candidates[name.first..name.end] {
      expect ink.penalty(candidate.position, height, u32(index))
        == model.penalty(index, candidate.position, height)
    }
  }
}

test "a pile of dots isn't listed for each name" {
  dots = Layer.of_dots(List.filled_by(2000, i => town_at(i % 50, i / 50)))
  var crowds = 0
  dots.search([PackedBox { left: 0, top: 0, right: 50, bottom: 50 }], (_, nearby) => {
    crowds += Int(nearby is none)
  })

  expect crowds == 1
}

test "ink that's repeated is kept once, but a wider dot or river in the same place counts" {
  thin: List<Feature> = [town_at(500, 0), diagonal]
  expect Layer.of_dots(thin + thin).strokes == Layer.of_dots(thin).strokes
  expect Layer.of_rivers(thin + thin).strokes == Layer.of_rivers(thin).strokes

  thick = thin.map(feature => Feature {
    ..feature,
    shape: match feature.shape {
      :town(town) => :town(Town { ..town, radius: 30 })
      :river(river) => :river(River { ..river, half_width: 30 })
    },
  })

  position = each(level_name(510, 0), level_name(115, 100))
  expect Ink.new(thin).penalty(position, 12) == 0
  expect Ink.new(thin + thick).penalty(position, 12) > 0
}
