// Places the names around what the caller has reserved, pinned and kept.
//
// The search places those that aren't at home, and is only shown their positions that are clear of
// all that. The names that it leaves off may then push in where others were kept. Nobody steps
// aside until that's over, so that steps only change a map that would otherwise lose a name.

import masks
import ./homes { clear_of_pins, homes_of, move_in, zones_of }
import ./job { Job }
import ./positions { Choice, Whereabouts }
import ./revision_draft { RevisionDraft }
import ./roster { Roster }
import ./search { Search }
import ./settling { Stage, settle }
import ./zones { Zone, clear_positions }

pub fn revise(job: Job, roster: Roster, search: Search) -> List<Whereabouts> {
  homes = homes_of(job, roster)
  is_home = move_in(homes, roster)
  pins = homes.filter(home => home.is_pinned and is_home[home.name])
  kept = homes.filter(home => not home.is_pinned)
  var open =
    clear_positions(roster, job.areas.filter_map(area => Zone.of_area(area)) + zones_of(pins))
  for feature, name in roster.name_of {
    if job.hidden[feature] { open[name] = 0 }
  }

  // With nothing kept there's nowhere to push in, so the search can finish the map.
  if kept.is_empty() {
    return search_among(open, is_home, roster, search, last_stage: :stepping)
  }

  var clear = clear_positions(roster, zones_of(kept))
  for name, edit positions in clear { positions &= open[name] }
  outcome = search_among(clear, is_home, roster, search, last_stage: :improving)
  habitable = clear_of_pins(kept, pins)
  var draft = RevisionDraft.new(roster, habitable, open, clear, outcome)
  settle(edit draft, roster)
}

// The search places the names that aren't at home, and sees just the positions in their masks.
fn search_among(
  positions: [u64],
  is_home: [Bool],
  roster: Roster,
  search: Search,
  last_stage: Stage,
) -> List<Whereabouts> {
  offered =
    List<u64>.filled_by(positions.size, name => if is_home[name] { 0 } else { positions[name] })
  var outcome = search.run(roster.narrowed(offered), last_stage)
  for name, edit whereabouts in outcome {
    if is_home[name] {
      whereabouts = :at_home
    } else if whereabouts is :in_position(index) {
      whereabouts = :in_position(nth_position(offered[name], index))
    }
  }

  outcome
}

fn nth_position(positions: u64, index: Size) -> Choice {
  var rest = positions
  for _ in 0..index { rest = masks.clear_first_set_bit(rest) }
  Choice(masks.first_set_bit(rest))
}
