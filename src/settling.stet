// Turns any draft into a finished layout, by rules that leave nothing to chance.

import ./board { Board }
import ./draft { Draft }
import ./roster { Roster }

// Afterward no names overlap, each position of a name that's left off is blocked by one that's at
// least as important, and no name has a better-looking position free.
pub fn settle<B: Board + Owned>(edit draft: Draft<B>, roster: Roster) {
  for name in reverse roster.by_importance {
    (choice, off) = (draft.choices[name], roster.names[name].count)
    if choice != off and draft.overlap(name, choice).area > 0 { draft.choose(name, off) }
  }

  // One name's move can make room for another, so this repeats. It ends because each change either
  // adds a name at the cost of only less important ones, or lowers a penalty at no cost.
  var has_changed = true
  while has_changed {
    has_changed = false
    for name in roster.by_importance {
      better = if draft.choices[name] == roster.names[name].count {
        cheapest_way_in(draft, roster, name)
      } else {
        better_free_position(draft, roster, name)
      }

      if better is some(position) {
        for blocker in draft.blockers(name, position) {
          draft.choose(blocker, roster.names[blocker].count)
        }

        draft.choose(name, position)
        has_changed = true
      }
    }
  }
}

// Returns the name's best-looking free position, if that's better than its current one.
fn better_free_position<B: Board + Owned>(draft: Draft<B>, roster: Roster, name: Size) -> Size? {
  penalties = roster.penalties(name)
  var best = Int(draft.choices[name])
  for position, penalty in penalties {
    if penalty < penalties[best] and draft.overlap(name, position).area == 0 { best = position }
  }

  if best == draft.choices[name] { none } else { best }
}

// Returns the position that costs least, among those where only less important names are in the
// way.
fn cheapest_way_in<B: Board + Owned>(draft: Draft<B>, roster: Roster, name: Size) -> Size? {
  var best: Size? = none, least_cost = Int.max_value()
  for position, penalty in roster.penalties(name) {
    blockers = draft.blockers(name, position)
    if blockers.any(other => roster.names[other].rank >= roster.names[name].rank) { continue }

    cost = penalty + blockers.sum(other => Int(roster.names[other].worth))
    if cost < least_cost { (best, least_cost) = (position, cost) }
  }

  best
}
