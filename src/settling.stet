// Turns any draft into a finished layout, by rules that leave nothing to chance.

import ./board { Board }
import ./draft { Draft }
import ./roster { Roster }

// Afterward no names overlap, each position of a name that's left off is blocked by one that's at
// least as important, and no name has a better-looking position free.
pub fn settle<B: Board + Owned>(edit draft: Draft<B>, roster: Roster) {
  var by_importance = List.filled_by(roster.names.size, name => name)
  by_importance.sort_with((a, b) => roster.names[a].importance > roster.names[b].importance)

  for name in reverse by_importance {
    if draft.choices[name] is some(choice) and draft.board.overlap(choice).area > 0 {
      draft.choose(name, none)
    }
  }

  // One name's move can make room for another, so this repeats. It ends because each change either
  // adds a name at the cost of only less important ones, or lowers a penalty at no cost.
  var has_changed = true
  while has_changed {
    has_changed = false
    for name in by_importance {
      better = match draft.choices[name] {
        some(choice) => better_free_position(draft.board, roster, name, choice)
        none => cheapest_way_in(draft.board, roster, name)
      }

      if better is some(candidate) {
        for blocker in draft.board.blockers(candidate) { draft.choose(blocker, none) }
        draft.choose(name, candidate)
        has_changed = true
      }
    }
  }
}

// Returns the name's best-looking free position, if that's better than its current one.
fn better_free_position<B: Board>(board: B, roster: Roster, name: Size, current: Size) -> Size? {
  var best = current
  for candidate in roster.names[name].first..roster.names[name].end {
    looks_better = roster.candidates[candidate].penalty < roster.candidates[best].penalty
    if looks_better and board.overlap(candidate).area == 0 { best = candidate }
  }

  if best == current { none } else { best }
}

// Returns the position that costs least, among those where only less important names are in the
// way.
fn cheapest_way_in<B: Board>(board: B, roster: Roster, name: Size) -> Size? {
  entrant = roster.names[name]
  var best: Size? = none, least_cost = Int.max_value()
  for candidate in entrant.first..entrant.end {
    blockers = board.blockers(candidate)
    if blockers.any(other => roster.names[other].importance >= entrant.importance) { continue }

    cost =
      roster.candidates[candidate].penalty + blockers.sum(other => Int(roster.names[other].worth))
    if cost < least_cost { (best, least_cost) = (candidate, cost) }
  }

  best
}
