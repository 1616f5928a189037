// Anneals a map that has lists of neighbors, to exactly the draft that annealing.stet would reach.

import ./leg { Leg }
import ./neighbor_draft { NeighborDraft }
import ./neighbors { Neighbors }
import ./roster { Roster }
import ./schedule { temperature, trials_per_visit }
import ./visits { Setting }

pub fn anneal(
  roster: Roster,
  neighbors: Neighbors,
  trials_per_name: Size,
  seed: Int,
) -> NeighborDraft {
  setting = Setting.new(roster, neighbors)
  var leg = Leg.new(setting, seed, 0, roster.names.size)
  for done in 0..trials_per_name by trials_per_visit {
    trials = min(trials_per_visit, trials_per_name - done)
    leg.sweep(setting, done, trials, temperature(done, trials_per_name))
  }

  NeighborDraft.new(roster, neighbors, List.filled_by(roster.names.size, name => leg.slot(name)))
}
