import ./dice { choice_bits }
import ./features { Feature }
import ./maps { random_map, town_at }
import ./plain { collide }

fn neighbors_of(roster: Roster) -> Neighbors {
  Neighbors.find(roster) else panic("the map suits lists of neighbors")
}

test "names that could overlap are linked, once each" (seed: Int, crowding: u8) {
  roster = Roster.new(random_map(seed, count: 12, side: 300 - Int(crowding)))
  neighbors = neighbors_of(roster)
  for name, entry in roster.names {
    for position in 0..entry.count {
      boxes = roster.position(name, position).boxes
      near = neighbors.near(roster, name, position)
      expect Set.of(near).size == near.size and not near.any(link => link / 2 == name)
      for other, theirs in roster.names {
        if other == name or near.has(u32(2 * other + Int(other > name))) { continue }
        for choice in 0..theirs.count {
          expect not collide(boxes, roster.position(other, choice).boxes)
        }
      }
    }
  }
}

// Each key then stays below 2^31, with its choice in the low bits.
expect score_limit << choice_bits == 1 << 31

test "a pile of towns is left to the grid" {
  expect Neighbors.find(Roster.new(List.filled(257, town_at(0, 0)))) is not none
  expect Neighbors.find(Roster.new(List.filled(each(258, 1100), town_at(0, 0)))) is none
}

test "so are names whose overlap could overflow a lane, but not one that dwarfs its neighbors" {
  huge = Feature { ..town_at(0, 0), width: 65_536, height: 32_768 }
  expect Neighbors.find(Roster.new([huge, huge])) is none
  expect Neighbors.find(Roster.new([huge, Feature { ..huge, width: 65_535 }])) is not none
  expect Neighbors.find(Roster.new([huge, town_at(0, 0), town_at(9, 9)])) is not none
}
