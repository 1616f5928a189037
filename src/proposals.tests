import ./maps { random_map }
import ./plain_roster

test "a feature's proposals are the plain roster's" (seed: Int, right: u8?) {
  features = random_map(seed, count: 20, side: 250)
  frame = right.map(edge => Rect { left: 20, top: 30, right: edge, bottom: 200 })
  model = plain_roster.Roster.new(features, frame)
  for index, name in model.names {
    expect proposals(features[index], frame)
      == model.candidates[name.first..name.end].map(candidate => candidate.position)
  }
}
