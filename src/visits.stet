// One name's eight trials, scored against its listed neighbors. This is the hot loop.
//
// A name has two slots, `slots[2 * name + parity]`, one for the even sweeps and one for the odd. A
// visit reads this sweep's slots of the names before it, and the last sweep's of the rest. So it
// can be done again, even after later names have moved.

import ./crossings { Crossings }
import ./dice { Roll, choice_bits }
import ./headroom { every_row_fits }
import ./itinerary { Stop }
import ./links { Parity }
import ./neighbors { Neighbors }
import ./packed { lanes }
import ./positions { Choice }
import ./roster { Roster }
import ./scores { Scene }
import ./scoring { Keys, is_ready, score_river, score_town }
import ./slots { Slot, town_slot }
import ./tallies { Tally }

// What every visit reads, and none changes.
pub type Setting { pub readonly roster: read Roster, pub readonly neighbors: read Neighbors }
  claim every_row_fits(@roster, @neighbors)

pub fn Setting.new(roster: Roster, neighbors: Neighbors) -> Setting {
  proved require every_row_fits(roster, neighbors)

  Setting { roster, neighbors }
}

inline fn Setting.scene(self, slots: [Slot], parity: Parity) -> Scene {
  Scene { roster: @roster, neighbors: @neighbors, slots, parity }
}

const choice_mask = (1 << choice_bits) - 1

// Visits a run of towns from an itinerary. `rolls` and `crossings` start at the name `first`.
//
// Each town is scored before the last one's trials are run. The two don't depend on each other, so
// the processor does the vector work of one during the scalar work of the other.
pub simd fn Setting.visit_run(
  self,
  run: [Stop],
  first: Size,
  rolls: [Roll],
  crossings: Crossings,
  edit slots: [Slot],
  parity: Parity,
) {
  (stencils, links) = (@roster.stencils[..], @neighbors.links[..])
  var keys = [[i32(0); 2 * lanes]; 2]
  for i in 0..=run.size {
    if i < run.size {
      stop = run[i]
      rivers = crossings.tallies[crossings.entry_of[stop.index - first]]
      towns = links[stop.first_link..stop.end_link]
      score_town(edit keys[i % 2], @scene(slots, parity), stop.index, stop.name, rivers, towns)
    }

    if i > 0 {
      stop = run[i - 1]
      start = slots[2 * Int(stop.index) + 1 - parity].choice
      choice = try_keys(keys[(i - 1) % 2], start, rolls[stop.index - first])
      slots[2 * Int(stop.index) + parity] =
        town_slot(stop.name, stencils[stop.name.shape_index], choice)
    }
  }
}

// Returns the choice that a town's visit ends with. Unlike `visit_run`, it needs only the slots.
pub inline fn Setting.visit_town(
  self,
  name: Size,
  slots: [Slot],
  parity: Parity,
  roll: Roll,
) -> Choice {
  (scene, town, row) = (@scene(slots, parity), @roster.names[name], @neighbors.first_row[name])
  boxes = town.town_boxes(@roster.stencils)
  towns = @neighbors.towns(row)
  var keys = [i32(0); 2 * lanes], rivers = Tally {}
  rivers.add_rivers(scene, boxes, town.worth, @neighbors.rivers(row))

  // Slots that are up to date are all that it takes for the keys to be exact.
  prove if not town.is_river and scene.shows_row(row) { is_ready(scene, name, town, rivers, towns) }
  score_town(edit keys, scene, name, town, rivers, towns)
  try_keys(keys, slots[2 * name + 1 - parity].choice, roll)
}

// Runs a town's trials, and returns the choice that they end with.
inline fn try_keys(keys: Keys, start: Choice, roll: Roll) -> Choice {
  var current = Int(keys[start % keys.size])
  for die in roll {
    // The choice bits cancel, so this compares the trial's score, less the allowed rise.
    key = Int(keys[die & (keys.size - 1)])
    current = if key - die <= current { key } else { current }
  }

  Choice(current & choice_mask)
}

// A river has up to 48 positions of several boxes, so only those that are tried are measured.
pub simd fn Setting.visit_river(
  self,
  name: Size,
  slots: [Slot],
  parity: Parity,
  roll: Roll,
) -> Choice {
  (scene, river) = (@scene(slots, parity), @roster.names[name])
  spines = @roster.rivers[river.shape_index]
  var choice = Int(slots[2 * name + 1 - parity].choice)
  var score = if river.is_left_off(choice) {
    Int(river.worth)
  } else {
    score_river(scene, name, choice)
  }

  for die in roll {
    (trial, limit) = (Int(die & choice_mask), score + (die >> choice_bits))
    if river.is_left_off(trial) {
      if river.worth <= limit { (choice, score) = (trial, river.worth) }
    } else if spines.penalties[trial] <= limit {
      trial_score = score_river(scene, name, trial)
      if trial_score <= limit { (choice, score) = (trial, trial_score) }
    }
  }

  Choice(choice)
}
