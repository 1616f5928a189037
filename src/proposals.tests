import ./features { River }
import ./framing { visible_part }
import ./geometry { Point }
import ./maps { odd_river, random_map, rect, short_stream, town_at }
import ./measures { length_of }
import ./plain_framing { is_wholly_in_view }
import ./plain_rivers { unchecked_candidates }
import ./plain_roster
import ./plain_rules { expect_beside_its_river }
import ./plain_water { is_beside }

test "a feature's proposals are the plain roster's" (seed: Int, right: u8?) {
  features = random_map(seed, count: 20, side: 250)
  frame = right.map(edge => Rect { left: 20, top: 30, right: edge, bottom: 200 })
  model = plain_roster.Roster.new(features, frame)
  for index, name in model.names {
    expect proposals(features[index], frame)
      == model.candidates[name.first..name.end].map(candidate => candidate.position)
  }
}

test "a town is in view if its center is" {
  page = rect(0, 0, 100, 100)
  expect not proposals(town_at(0, 100), page).is_empty()
  expect proposals(each(town_at(-1, 50), town_at(50, 101)), page).is_empty()
}

test "every position that's proposed for any river is beside it" (seed: Int) {
  (feature, frame) = odd_river(seed)
  expect not proposals(feature, none).is_empty()
  for position in proposals(feature, none) + proposals(feature, frame) {
    expect_beside_its_river(position, feature)
  }
}

test "any river's proposals are the plain roster's" (seed: Int, has_frame: Bool) {
  (feature, page) = each(odd_river(seed), short_stream(seed))
  frame = if has_frame { page } else { none }
  expect proposals(feature, frame)
    == plain_roster.Roster.new([feature], frame).candidates.map(candidate => candidate.position)
}

fn whole_and_part(feature: Feature, frame: Rect) -> (River, River) {
  :river(river) = feature.shape else panic("the feature is a river")
  part = visible_part(river, frame) else panic("the river is in view")
  (river, part)
}

fn is_allowed(position: Position, river: River, height: Int, frame: Rect) -> Bool {
  spine = position.spine else panic("a river's name has a spine")
  position.boxes.all(box => frame.contains(box)) and is_beside(spine, river, height)
}

test "a position that's laid beside its river and inside the frame stays where it is" (seed: Int) {
  (feature, frame) = odd_river(seed)
  (river, part) = whole_and_part(feature, frame)
  proposed = proposals(feature, frame)
  for laid in unchecked_candidates(part, feature.width, feature.height) {
    expect proposed.has(laid.position) == is_allowed(laid.position, river, feature.height, frame)
  }
}

// Each box in turn pushes the whole name as far in as it needs.
fn pushed_into(position: Position, frame: Rect) -> Position {
  var shift = Point { x: 0, y: 0 }
  for box in position.boxes {
    shift.x = min(max(shift.x, frame.left - box.left), frame.right - box.right)
    shift.y = min(max(shift.y, frame.top - box.top), frame.bottom - box.bottom)
  }

  Position {
    boxes: position.boxes.map(box => box.moved(shift)),
    spine: position.spine.map(spine => spine.map(joint => joint.plus(shift))),
  }
}

test "no frame loses a position that could slide in, and nothing else slides" (seed: Int) {
  (feature, frame) = each(odd_river(seed), short_stream(seed))
  (river, part) = whole_and_part(feature, frame)
  (width, height) = (feature.width, feature.height)
  unframed = plain_rivers.candidates(river, part, width, height).map(it => it.position)
  fitting = unframed.filter(position => is_allowed(position, river, height, frame))
  proposed = proposals(feature, frame)
  is_a_glimpse = not is_wholly_in_view(river, frame) and 2.0 * length_of(part.course) < F64(width)
  if not fitting.is_empty() or is_a_glimpse {
    expect proposed == fitting
    return
  }

  for slid in unframed.map(position => pushed_into(position, frame)) {
    expect proposed.has(slid) == is_allowed(slid, river, height, frame)
  }
}
