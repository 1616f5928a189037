import random
import ./geometry { Rect }
import ./maps { random_map }
import ./plain { shared_area }

// Returns the area and the stakes that a town's box has with the rivers' names.
fn plain_tally(roster: Roster, choices: [Choice], town: Size, box: Rect) -> (Int, Int) {
  var area = 0, stakes = 0
  for index, river in roster.names {
    if not river.is_river or choices[index] == river.count { continue }
    for other in roster.position(index, choices[index]).boxes {
      area += shared_area(box, other)
      if shared_area(box, other) > 0 { stakes += min(river.worth, roster.names[town].worth) }
    }
  }

  (area, stakes)
}

// The proof of a town's scores starts from these tallies.
test "a town's tally is exact after any moves of the rivers' names" (seed: Int, first: u8) {
  roster = Roster.new(random_map(seed, count: 30, side: 150))
  neighbors = Neighbors.find(roster) else panic("the map suits lists of neighbors")
  (start, end) = (first % 10, 25)
  var crossings = Crossings.new(start, end), choices = roster.names.map(name => name.count)
  var rng = random.new(seed)
  for _ in 0..100 {
    river = rng.below(30)
    if not roster.names[river].is_river { continue }
    choice = Choice(rng.below(roster.names[river].count + 1))
    crossings.move(roster, neighbors, river, choices[river], choice)
    choices[river] = choice
  }

  for town in start..end {
    if roster.names[town].is_river { continue }
    tally = crossings.tallies[crossings.entry_of[town - start]]
    for k in 0..roster.names[town].count {
      expect (Int(tally.areas[k]), Int(tally.stakes[k]))
        == plain_tally(roster, choices, town, roster.position(town, k).boxes[0])
    }
  }
}
