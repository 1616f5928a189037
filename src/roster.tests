import ./maps { random_map }
import ./plain_roster

test "each name has the plain roster's place, worth and positions" (seed: Int, right: u8?) {
  features = random_map(seed, count: 40, side: 250)
  frame = right.map(edge => Rect { left: 20, top: 30, right: edge, bottom: 200 })
  (roster, model) = (Roster.new(features, frame), plain_roster.Roster.new(features, frame))
  for name, feature in model.tour {
    expected = model.names[feature]
    expect roster.name_of[feature] == name and roster.names[name].worth == expected.worth
    expect roster.names[name].rank == features.count(it => it.importance < expected.importance)
    expect roster.names[name].count == expected.end - expected.first
    for position, candidate in model.candidates[expected.first..expected.end] {
      expect roster.position(name, position) == candidate.position
      expect roster.penalties(name)[position] == candidate.penalty
    }
  }
}
