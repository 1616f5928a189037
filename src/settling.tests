import random
import ./grid { Grid }
import ./maps { random_map, town_at }
import ./plain { collide }

fn empty_draft(roster: Roster) -> Draft<Grid> {
  Draft.new(Grid.new(roster.footprints()), roster.names.size)
}

// Returns the importance of each other name that's in a candidate's way.
fn obstacles(choices: [Size?], roster: Roster, name: Size, candidate: Size) -> List<Int> {
  boxes = roster.candidates[candidate].position.boxes
  var importances = List<Int>()
  for other, choice in choices {
    if other != name
        and choice is some(theirs)
        and collide(boxes, roster.candidates[theirs].position.boxes) {
      importances.push(roster.names[other].importance)
    }
  }

  importances
}

test "any draft settles into a layout that keeps the rules" (seed: Int, crowding: u8) {
  roster = Roster.new(random_map(seed, count: 25, side: 256 - Int(crowding)))
  var draft = empty_draft(roster), rng = random.new(seed)
  for index, name in roster.names {
    if rng.below(4) > 0 { draft.choose(index, rng.between(name.first, name.end - 1)) }
  }

  settle(edit draft, roster)

  for index, name in roster.names {
    for candidate in name.first..name.end {
      in_the_way = obstacles(draft.choices, roster, index, candidate)
      if draft.choices[index] is some(choice) {
        expect name.first <= choice < name.end
        if candidate == choice { expect in_the_way.is_empty() }
        if in_the_way.is_empty() {
          expect roster.candidates[candidate].penalty >= roster.candidates[choice].penalty
        }
      } else {
        expect in_the_way.any(importance => importance >= name.importance)
      }
    }
  }
}

test "an important name pushes its way into a full map" {
  var features = List.filled(12, town_at(0, 0))
  features.push(town_at(0, 0, importance: 1))
  roster = Roster.new(features)

  var draft = empty_draft(roster)
  for name, corner in [0, 2, 5, 8] { draft.choose(name, roster.names[name].first + corner) }
  expect cheapest_way_in(draft.board, roster, 4) is none

  settle(edit draft, roster)
  expect draft.choices[12] is not none
  expect draft.choices.count(choice => choice is not none) == 4
}
