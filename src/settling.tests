import random
import ./board_draft { BoardDraft }
import ./grid { Grid }
import ./maps { random_map, town_at }
import ./neighbor_draft { NeighborDraft }
import ./neighbors { Neighbors }
import ./plain { collide }
import ./slots { Slot }

fn empty_draft(roster: Roster) -> BoardDraft<Grid> { BoardDraft.new(roster, it => Grid.new(it)) }

// Returns the rank of each other name that's in a position's way.
fn ranks_in_the_way(
  outcome: [Whereabouts],
  roster: Roster,
  name: Size,
  position: Size,
) -> List<u32> {
  boxes = roster.position(name, position).boxes
  var ranks = List<u32>()
  for other, whereabouts in outcome {
    if other != name
        and whereabouts is :in_position(choice)
        and collide(boxes, roster.position(other, choice).boxes) {
      ranks.push(roster.names[other].rank)
    }
  }

  ranks
}

test "any draft settles into a layout that keeps the rules" (seed: Int, crowding: u8) {
  roster = Roster.new(random_map(seed, count: 25, side: 256 - Int(crowding)))
  var draft = empty_draft(roster), rng = random.new(seed)
  for index, name in roster.names {
    if rng.below(4) > 0 { draft.put(index, u8(rng.below(name.count))) }
  }

  neighbors = Neighbors.find(roster) else panic("the map suits lists of neighbors")
  slots = List.filled_by(25, name => match draft.whereabouts(name) {
    :in_position(position) => Slot.new(roster, name, position)
    else => Slot.new(roster, name, roster.names[name].left_off())
  })

  var listed = NeighborDraft.new(roster, neighbors, slots)
  untangle(edit draft, roster)
  untangle(edit listed, roster)
  last_stage = each(Stage.all)
  outcome = settle(edit draft, roster, last_stage)
  expect settle(edit listed, roster, last_stage) == outcome

  for index, name in roster.names {
    penalties = roster.penalties(index)
    expect outcome[index] is :left_off or (outcome[index] is :in_position(at) and at < name.count)
    for position in 0..name.count {
      in_the_way = ranks_in_the_way(outcome, roster, index, position)
      if outcome[index] is :in_position(choice) {
        if position == choice { expect in_the_way.is_empty() }
        if in_the_way.is_empty() { expect penalties[position] >= penalties[choice] }
      } else {
        expect in_the_way.any(rank => rank >= name.rank)
      }
    }
  }
}

test "an important name pushes its way into a full map" {
  var features = List.filled(12, town_at(0, 0))
  features.push(town_at(0, 0, importance: 1))
  roster = Roster.new(features)

  var draft = empty_draft(roster)
  for name, corner in [0, 2, 5, 8] { draft.put(name, u8(corner)) }
  var found = List<Obstacle>()
  expect improvement(draft, roster, 4, edit found) is none

  untangle(edit draft, roster)
  outcome = settle(edit draft, roster)
  expect outcome[12] is :in_position(position) and position < 16
  expect outcome.count(it => it is not :left_off) == 4
}
