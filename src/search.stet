// Anneals a roster and settles it, by whichever of the two searches suits it.

import ./annealing { anneal }
import ./board_draft { BoardDraft }
import ./grid { Grid }
import ./neighbors { Neighbors }
import ./positions { Whereabouts }
import ./relay
import ./roster { Roster }
import ./settling { Stage, settle, untangle }

pub data Search { seed: Int, trials_per_name: Size }

// Below this, the grid has finished in the time that it takes to set up the other search.
const fewest_names_to_list = 4

// Both searches make the same choices. The first is far faster, but not every map suits it.
pub fn Search.run(self, roster: Roster, last_stage: Stage = :stepping) -> List<Whereabouts> {
  if roster.names.size >= fewest_names_to_list and Neighbors.find(roster) is some(neighbors) {
    legs = relay.legs_for(roster.names.size)
    var draft = relay.anneal(roster, neighbors, @trials_per_name, @seed, legs)
    untangle(edit draft, roster)
    return settle(edit draft, roster, last_stage)
  }

  var draft = BoardDraft.new(roster, footprints => Grid.new(footprints))
  anneal(edit draft, roster, @trials_per_name, @seed)
  untangle(edit draft, roster)
  settle(edit draft, roster, last_stage)
}
