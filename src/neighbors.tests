import ./dice { choice_bits }
import ./features { Feature }
import ./headroom { score_limit }
import ./maps { random_map, side_for, town_at }
import ./plain { collide }

const wave = batches_in_a_wave * usual_batch

fn neighbors_of(roster: Roster) -> Neighbors {
  Neighbors.find(roster) else panic("the map suits lists of neighbors")
}

fn expect_links(roster: Roster, neighbors: Neighbors, name: Size) {
  for position in 0..roster.names[name].count {
    boxes = roster.position(name, position).boxes
    near = neighbors.near(roster, name, position)
    expect Set.of(near).size == near.size and not near.any(link => link.neighbor() == name)
    for other, theirs in roster.names {
      is_linked =
        near.any(link => link.neighbor() == other and link.is_to_later() == (other > name))
      if other == name or is_linked { continue }
      for choice in 0..theirs.count {
        expect not collide(boxes, roster.position(other, choice).boxes)
      }
    }
  }
}

test "names that could overlap are linked, once each" (seed: Int, crowding: u8) {
  roster = Roster.new(random_map(seed, count: 12, side: 300 - Int(crowding)))
  neighbors = neighbors_of(roster)
  for name in 0..12 { expect_links(roster, neighbors, name) }
}

test "names that could overlap are linked across the end of a batch, and of a wave" {
  set_time_limit(120s)
  roster = Roster.new(random_map(seed: 1, count: wave + 1, side: side_for(wave, crowding: 200)))
  neighbors = neighbors_of(roster)
  for name in [usual_batch - 1, usual_batch, wave - 1, wave] {
    expect_links(roster, neighbors, name)
  }
}

test "the lists are the same in batches of any size" (seed: Int, count: u8, crowding: u8) {
  roster = Roster.new(random_map(seed, count, side: 1 + side_for(count, crowding)))
  expected = neighbors_of(roster)
  for batch in [1, 2, 5] { expect Neighbors.find(roster, batch) == expected }
}

// Each key then stays below 2^31, with its choice in the low bits.
expect score_limit << choice_bits == 1 << 31

test "a pile of towns is left to the grid" {
  expect Neighbors.find(Roster.new(List.filled(257, town_at(0, 0)))) is not none
  expect Neighbors.find(Roster.new(List.filled(each(258, 1100), town_at(0, 0)))) is none
}

test "names whose overlap could overflow a lane are left to the grid, but not a lone huge one" {
  huge = Feature { ..town_at(0, 0), width: 65_536, height: 32_768 }
  expect Neighbors.find(Roster.new([huge, huge])) is none
  expect Neighbors.find(Roster.new([huge, Feature { ..huge, width: 65_535 }])) is not none
  expect Neighbors.find(Roster.new([huge, town_at(0, 0), town_at(9, 9)])) is not none
}

test "an overlap that's too large is noticed in a later wave too" {
  towns = List.filled_by(wave, i => town_at(100 * i, 0))
  huge = Feature { ..town_at(9_000_000, 9_000_000), width: 65_536, height: 32_768 }
  expect Neighbors.find(Roster.new(towns + [huge])) is not none
  expect Neighbors.find(Roster.new(towns + [huge, huge])) is none
}
