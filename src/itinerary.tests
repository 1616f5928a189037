import ./maps { random_map }

test "each name has one stop, after its earlier neighbors and not just after one in a run" (
  seed: Int,
  first: u8,
  crowding: u8,
) {
  roster = Roster.new(random_map(seed, count: 70, side: 400 - Int(crowding)))
  neighbors = Neighbors.find(roster) else panic("the map suits lists of neighbors")
  itinerary = Itinerary.new(roster, neighbors, first / 4, 70)
  order = itinerary.stops.map(stop => stop.index)
  expect order.sorted() == List.filled_by(70 - first / 4, i => u32(first / 4 + i))

  for turn, name in order {
    earlier = neighbors.of(name).filter(link => not link.is_to_later()).map(link => link.neighbor())
    expect not order[turn..].any(other => earlier.has(other))
    if turn > 0 and not itinerary.run_ends.has(u32(turn)) {
      expect not earlier.has(order[turn - 1])
      expect not roster.names[name].is_river and not roster.names[order[turn - 1]].is_river
    }
  }
}
