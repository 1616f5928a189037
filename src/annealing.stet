// Improves a whole draft by simulated annealing, one trial at a time. Most maps take the faster way
// in relay.stet, to the same draft.
//
// A draft's score is the penalty of each position, the worth of each name that's left off, and the
// cost of each collision. A trial moves one name to a random position, or off the map, and is kept
// with a chance of about 2^(-rise in score / temperature).

import random
import ./board { Board, Overlap }
import ./board_draft { BoardDraft }
import ./positions { Choice }
import ./roster { Roster, Shift }
import ./schedule { allowed_rise, pick, temperature, trials_per_visit }

pub fn anneal<B: Board + Owned>(
  edit draft: BoardDraft<B>,
  roster: Roster,
  trials_per_name: Size,
  seed: Int,
) {
  area_shift = roster.area_shift()
  var rng = random.new(seed)
  for done in 0..trials_per_name by trials_per_visit {
    heat = temperature(done, trials_per_name)
    trials = min(trials_per_visit, trials_per_name - done)
    for index, name in roster.names {
      penalties = roster.penalties(index)
      var choice = Int(name.left_off()), score = Int(name.worth)
      if draft.whereabouts(index) is :in_position(position) {
        (choice, score) =
          (position, penalties[position] + cost(draft.overlap(index, position), area_shift))
      }

      start = choice
      for _ in 0..trials {
        bits = rng.next()
        limit = score + allowed_rise(u32.wrap(bits), heat)
        trial = Int(pick(u32(bits >> 32), name.count + 1))
        if name.is_left_off(trial) {
          if name.worth <= limit { (choice, score) = (trial, name.worth) }
        } else if penalties[trial] <= limit {
          // A position whose penalty alone is too high is refused without being measured.
          trial_score = penalties[trial] + cost(draft.overlap(index, trial), area_shift)
          if trial_score <= limit { (choice, score) = (trial, trial_score) }
        }
      }

      if choice == start { continue }
      if name.is_left_off(choice) {
        draft.leave_off(index)
      } else {
        draft.put(index, Choice(choice))
      }
    }
  }
}

// A collision costs its stakes, so that an important name can always push in at the price of the
// lesser one that it covers. Its area adds a slope, which leads names to slide apart. With area
// alone, the search ends with many slivers of overlap, and each of those loses a name.
inline fn cost(overlap: Overlap, area_shift: Shift) -> Int {
  overlap.stakes + (overlap.area >> area_shift)
}
