// Turns any draft into a finished layout, by rules that leave nothing to chance.

import ./draft { Draft, Obstacle, Watchlist }
import ./packed { each_bit, first_bits }
import ./positions { Choice }
import ./roster { Roster }

// How many names a core takes at a time.
const batch = 256

// Afterward no names overlap, each position of a name that's left off is blocked by one that's at
// least as important, and no name has a better-looking position free. Returns each name's choice.
pub fn settle<D: Draft>(edit draft: D, roster: Roster) -> List<Choice> {
  verdicts = survey(draft, roster)
  for name, verdict in verdicts {
    if verdict is :content(watched) { draft.calm(name, watched) }
  }

  var found = List<Obstacle>()
  for name in reverse roster.by_importance {
    if verdicts[name] is :colliding and collides(draft, roster, name, edit found) {
      draft.choose(name, roster.names[name].count)
    }
  }

  // One name's move can make room for another, so this repeats. It ends because each change either
  // adds a name at the cost of only less important ones, or lowers a penalty at no cost.
  var has_changed = true
  while has_changed {
    has_changed = false
    for name in roster.by_importance {
      if not draft.is_disturbed(name) { continue }
      has_changed |= improve(edit draft, roster, name, roster.penalties(name), edit found)
    }
  }

  List.filled_by(roster.names.size, name => draft.choice(name))
}

// Moves a name if it can do better, leaves off those in its way, and returns whether it moved.
// `found` is scratch space.
pub fn improve<D: Draft>(
  edit draft: D,
  roster: Roster,
  name: Size,
  penalties: [u16],
  edit found: List<Obstacle>,
) -> Bool {
  // Whether it moves or not, it can do no better until something gets out of its way.
  better = improvement(draft, roster, name, penalties, edit found)
  draft.calm(name, Watchlist.new(found))
  position = better else return false
  for obstacle in found {
    if (obstacle.positions >> position) & 1 == 1 {
      draft.choose(obstacle.name, roster.names[obstacle.name].count)
    }
  }

  draft.choose(name, position)
  true
}

type Verdict = colliding | improvable | content(Watchlist)

// Settling has to take the names in order. But most have nothing to do until a neighbor moves, and
// those can be found on every core.
fn survey<D: Draft>(draft: D, roster: Roster) -> List<Verdict> {
  var verdicts = List<Verdict>.filled(roster.names.size, :improvable)
  verdicts.parallel_chunks(batch, (first, edit chunk) => {
    var found = List<Obstacle>()
    for i, edit verdict in chunk {
      if collides(draft, roster, first + i, edit found) {
        verdict = :colliding
      } else if improvement(draft, roster, first + i, roster.penalties(first + i), edit found)
          is none {
        verdict = :content(Watchlist.new(found))
      }
    }
  })

  verdicts
}

fn collides<D: Draft>(draft: D, roster: Roster, name: Size, edit found: List<Obstacle>) -> Bool {
  if draft.choice(name) == roster.names[name].count { return false }
  draft.find_obstacles(name, u64(1) << draft.choice(name), edit found)
  not found.is_empty()
}

// Returns a position that the name should move to, if there is one. Either way, `found` then has
// all that's in the way of the positions that it would rather have.
fn improvement<D: Draft>(
  draft: D,
  roster: Roster,
  name: Size,
  penalties: [u16],
  edit found: List<Obstacle>,
) -> Choice? {
  if draft.choice(name) == roster.names[name].count {
    cheapest_way_in(draft, roster, name, penalties, edit found)
  } else {
    better_free_position(draft, name, penalties, edit found)
  }
}

// Returns the name's best-looking free position, if that's better than its current one.
fn better_free_position<D: Draft>(
  draft: D,
  name: Size,
  penalties: [u16],
  edit found: List<Obstacle>,
) -> Choice? {
  current = draft.choice(name)
  var better: u64 = 0
  for position, penalty in penalties { better |= u64(penalty < penalties[current]) << position }
  found.clear()
  if better != 0 { draft.find_obstacles(name, better, edit found) }
  for obstacle in found { better &= ~obstacle.positions }
  cheapest(better, position => penalties[position])
}

// Returns the position that costs least, among those where only less important names are in the
// way.
fn cheapest_way_in<D: Draft>(
  draft: D,
  roster: Roster,
  name: Size,
  penalties: [u16],
  edit found: List<Obstacle>,
) -> Choice? {
  entrant = roster.names[name]
  var open = first_bits(entrant.count)
  draft.find_obstacles(name, open, edit found)
  for obstacle in found {
    if roster.names[obstacle.name].rank >= entrant.rank { open &= ~obstacle.positions }
  }

  cheapest(open, position => {
    penalties[position] + found.sum(obstacle => {
      Int((obstacle.positions >> position) & 1) * roster.names[obstacle.name].worth
    })
  })
}

// Of positions that cost the same, the first wins.
inline fn cheapest(positions: u64, cost_of: fn(Size) -> Int) -> Choice? {
  var best: Choice? = none, least_cost = Int.max_value()
  each_bit(positions, position => {
    cost = cost_of(position)
    if cost < least_cost { (best, least_cost) = (Choice(position), cost) }
  })

  best
}
