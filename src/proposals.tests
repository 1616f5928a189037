import ./maps { odd_river, random_map }
import ./plain_rivers { unchecked_candidates }
import ./plain_roster
import ./plain_rules { expect_beside_its_river }
import ./plain_water { is_beside }

test "a feature's proposals are the plain roster's" (seed: Int, right: u8?) {
  features = random_map(seed, count: 20, side: 250)
  frame = right.map(edge => Rect { left: 20, top: 30, right: edge, bottom: 200 })
  model = plain_roster.Roster.new(features, frame)
  for index, name in model.names {
    expect proposals(features[index], frame)
      == model.candidates[name.first..name.end].map(candidate => candidate.position)
  }
}

test "every position that's proposed for any river is beside it" (seed: Int) {
  (feature, frame) = odd_river(seed)
  expect not proposals(feature, none).is_empty()
  for position in proposals(feature, none) + proposals(feature, frame) {
    expect_beside_its_river(position, feature)
  }
}

test "any river's proposals are the plain roster's" (seed: Int, has_frame: Bool) {
  (feature, page) = odd_river(seed)
  frame = if has_frame { page } else { none }
  expect proposals(feature, frame)
    == plain_roster.Roster.new([feature], frame).candidates.map(candidate => candidate.position)
}

test "a position that's laid beside its river and inside the frame stays where it is" (seed: Int) {
  (feature, frame) = odd_river(seed)
  :river(river) = feature.shape else panic("the feature is a river")
  some(:river(part)) = visible_part(feature.shape, frame) else panic("the river is in view")
  proposed = proposals(feature, frame)
  for laid in unchecked_candidates(part, feature.width, feature.height) {
    spine = laid.position.spine else panic("a river's name has a spine")
    fits = laid.position.boxes.all(box => frame.contains(box))
    expect proposed.has(laid.position) == (fits and is_beside(spine, river, feature.height))
  }
}
