import ./maps { odd_river, random_map }
import ./plain_roster
import ./plain_rules { expect_beside_its_river }

test "a feature's proposals are the plain roster's" (seed: Int, right: u8?) {
  features = random_map(seed, count: 20, side: 250)
  frame = right.map(edge => Rect { left: 20, top: 30, right: edge, bottom: 200 })
  model = plain_roster.Roster.new(features, frame)
  for index, name in model.names {
    expect proposals(features[index], frame)
      == model.candidates[name.first..name.end].map(candidate => candidate.position)
  }
}

test "every position that's proposed for any river is beside it" (seed: Int) {
  (feature, frame) = odd_river(seed)
  expect not proposals(feature, none).is_empty()
  for position in proposals(feature, none) + proposals(feature, frame) {
    expect_beside_its_river(position, feature)
  }
}
