import random
import ./maps { random_map, with_givens, with_lookalikes }
import ./plain_roster

test "each name has the plain roster's place, worth and positions" (seed: Int, right: u8?) {
  features = random_map(seed, count: 40, side: 250)
  frame = right.map(edge => Rect { left: 20, top: 30, right: edge, bottom: 200 })
  (roster, model) = (Roster.new(features, frame), plain_roster.Roster.new(features, frame))
  for name, feature in model.tour {
    expected = model.names[feature]
    expect roster.name_of[feature] == name and roster.names[name].worth == expected.worth
    expect roster.names[name].rank == features.count(it => it.importance < expected.importance)
    expect roster.names[name].count == expected.end - expected.first
    for position, candidate in model.candidates[expected.first..expected.end] {
      expect roster.position(name, position) == candidate.position
      expect roster.penalties(name)[position] == candidate.penalty
    }
  }
}

test "names on one spot are in the plain roster's order" (seed: Int) {
  features = with_givens(with_lookalikes(random_map(seed, count: 4, side: 50), 30, seed), seed)
  roster = Roster.new(features)
  for name, feature in plain_roster.Roster.new(features).tour {
    expect roster.name_of[feature] == name
  }
}

test "a narrowed roster has just the positions in its masks, with their penalties" (seed: Int) {
  roster = Roster.new(random_map(seed, count: 20, side: 150))
  var rng = random.new(seed)
  masks = roster.names.map(name => {
    first_bits(name.count) & [0, u64.max_value(), rng.next(), rng.next()][rng.below(4)]
  })

  narrowed = roster.narrowed(masks)
  for name, mask in masks {
    var count = 0
    for position in 0..roster.names[name].count {
      if (mask >> position) & 1 == 0 { continue }
      expect narrowed.position(name, count) == roster.position(name, position)
      expect narrowed.penalties(name)[count] == roster.penalties(name)[position]
      count += 1
    }

    expect narrowed.names[name].count == count
  }
}
