import /bench/magnified { magnified }
import ./annealing
import ./board_draft { BoardDraft }
import ./geometry { Rect }
import ./maps { random_map }
import ./plain { PlainBoard }

// The drafts are compared before settling, which could hide a difference.
test "any number of legs reaches the draft that one box at a time does" (
  seed: Int,
  count: u8,
  crowding: u8,
  trials: u8,
  right: u8?,
) {
  features = random_map(seed, count: count / 4, side: 300 - Int(crowding))
  roster =
    Roster.new(features, right.map(edge => Rect { left: 0, top: 0, right: edge, bottom: 300 }))
  var model = BoardDraft.new(roster, footprints => PlainBoard.new(footprints))
  annealing.anneal(edit model, roster, trials / 4, seed)

  neighbors = Neighbors.find(roster) else panic("the map suits lists of neighbors")
  for leg_count in [1, 2, 4, 8] {
    draft = anneal(roster, neighbors, trials / 4, seed, leg_count)
    for name in 0..features.size { expect draft.whereabouts(name) == model.whereabouts(name) }
  }
}

test "a crowded map in the largest units that fit the lanes reaches the plain draft" (seed: Int) {
  features = random_map(seed, count: 10, side: 20)
  var zoom = 4000
  while Neighbors.find(Roster.new(features.map(it => magnified(it, zoom)))) is none {
    zoom = zoom * 7 / 8
  }

  expect 50 < zoom < 4000
  roster = Roster.new(features.map(it => magnified(it, zoom)))
  var model = BoardDraft.new(roster, footprints => PlainBoard.new(footprints))
  annealing.anneal(edit model, roster, 40, seed)
  neighbors = Neighbors.find(roster) else panic("it was found above")
  draft = anneal(roster, neighbors, 40, seed, leg_count: 2)
  for name in 0..10 { expect draft.whereabouts(name) == model.whereabouts(name) }
}
