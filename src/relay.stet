// Anneals a map that has lists of neighbors, to exactly the draft that annealing.stet would reach.
//
// The tour is cut into legs, which make each sweep at the same time and then repair it in rounds.
// The first leg is right at once, the second after one round, and so on, so the result is the same
// for any number of legs or cores.

import parallel
import ./headroom { every_row_fits }
import ./leg { Leg }
import ./neighbor_draft { NeighborDraft }
import ./neighbors { Neighbors }
import ./positions { Choice }
import ./roster { Roster }
import ./schedule { temperature, trials_per_visit }
import ./slots { Slot }
import ./visits { Setting }

type LegCount = Int where it >= 1

// More legs need more repairs. With few names, those and the waits cost more than the cores save.
pub fn legs_for(name_count: Size) -> LegCount { (name_count / 400).clamp(1, 4) }

pub fn anneal(
  roster: Roster,
  neighbors: Neighbors,
  trials_per_name: Size,
  seed: Int,
  leg_count: LegCount,
) -> NeighborDraft {
  proved require every_row_fits(roster, neighbors)

  setting = Setting.new(roster, neighbors)
  bounds = even_bounds(setting, leg_count)
  var legs = parallel.filled_by(leg_count, i => Leg.new(setting, seed, bounds[i], bounds[i + 1]))

  // This core starts on the list first. Given the leg that has nothing to repair, it would go on to
  // take another core's, whose data isn't in its cache.
  legs.reverse()

  var heard = roster.names.map(name => name.left_off())
  for done in 0..trials_per_name by trials_per_visit {
    trials = min(trials_per_visit, trials_per_name - done)
    heat = temperature(done, trials_per_name)
    legs.parallel_each((_, edit leg) => leg.sweep(setting, heard, done, trials, heat))
    while gather_news(edit heard, legs) {
      legs.parallel_each((_, edit leg) => leg.repair(setting, heard))
    }
  }

  var slots = List<Slot>()
  slots.reserve(roster.names.size)
  for leg in reverse legs {
    for name in leg.first..leg.end { slots.push(leg.slot(name)) }
  }

  NeighborDraft.new(roster, neighbors, slots)
}

// Returns whether any leg has to hear the news before the sweep can end.
fn gather_news(edit heard: [Choice], legs: [Leg]) -> Bool {
  var is_urgent = false
  for leg in legs {
    is_urgent |= leg.is_news_urgent
    heard[leg.first..leg.end].copy_from(leg.news)
  }

  is_urgent
}

// Returns where each leg starts, and where the last one ends, so that all take about as long.
fn even_bounds(setting: Setting, leg_count: LegCount) -> List<Size> {
  name_count = setting.roster.names.size
  var total = 0
  for name in 0..name_count { total += effort(setting, name) }

  var bounds: List<Size> = [0], so_far = 0
  for name in 0..name_count {
    if so_far * leg_count >= total * bounds.size { bounds.push(name) }
    so_far += effort(setting, name)
  }

  bounds.grow_to(leg_count + 1, name_count)
  bounds
}

// Estimates the time that a visit takes, in measures of one neighbor.
inline fn effort(setting: Setting, name: Size) -> Int {
  if setting.roster.names[name].is_river { return 60 + setting.neighbors.of(name).size / 6 }
  9 + setting.neighbors.towns(setting.neighbors.first_row[name]).size
}
