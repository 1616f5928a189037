// Turns any draft into a finished layout, by rules that leave nothing to chance.

import ./draft { Draft, Obstacle, Watchlist, push_in, worth_in_the_way }
import ./packed { each_bit, first_bits }
import ./positions { Choice, Whereabouts }
import ./roster { Roster }
import ./usher { Usher }

// How many names a core takes at a time.
const batch = 256

// Afterward no names overlap, each position of a name that's left off is blocked by one that's at
// least as important, and no name has a better-looking position free. With `may_step`, none is left
// off that would fit if one other stepped aside.
pub fn settle<D: Draft>(edit draft: D, roster: Roster, may_step: Bool) -> List<Whereabouts> {
  verdicts = survey(draft, roster)
  for name, verdict in verdicts {
    if verdict is :content(watched) { draft.calm(name, watched) }
  }

  var found = List<Obstacle>()
  for name in reverse roster.by_importance {
    if verdicts[name] is :colliding and collides(draft, name, edit found) { draft.leave_off(name) }
  }

  // One name's move can make room for another, so this repeats. It ends because each change either
  // adds a name at the cost of only less important ones, or lowers a penalty at no cost.
  until_settled(roster, name => {
    draft.is_disturbed(name)
      and improve(edit draft, roster, name, roster.penalties(name), edit found)
  })

  // Steps wait until now, so that they only change a map that would otherwise lose a name. One may
  // spoil a more important name's looks, but it too adds a name at the cost of only lesser ones.
  if may_step {
    var usher = Usher.new(roster.names.map(name => first_bits(name.count)))
    until_settled(roster, name => {
      is_left_off = draft.whereabouts(name) is :left_off
      needs_a_look = if is_left_off {
        not usher.is_excused(draft, name)
      } else {
        draft.is_disturbed(name)
      }

      if not needs_a_look { return false }
      improve(edit draft, roster, name, roster.penalties(name), edit found)
        or (is_left_off and usher.let_in(edit draft, roster, name, found))
    })
  }

  List.filled_by(roster.names.size, name => draft.whereabouts(name))
}

// Visits the names from the most important down, again and again, until no visit makes a change.
pub inline fn until_settled(roster: Roster, visit: fn(Size) -> Bool) {
  var has_changed = true
  while has_changed {
    has_changed = false
    for name in roster.by_importance { has_changed |= visit(name) }
  }
}

// Moves a name if it can do better, leaves off those in its way, and returns whether it moved.
// If it didn't, `found` has all that's in the way of the positions that it would rather have.
pub fn improve<D: Draft>(
  edit draft: D,
  roster: Roster,
  name: Size,
  penalties: [u16],
  edit found: List<Obstacle>,
) -> Bool {
  // Whether it moves or not, it can do no better until something gets out of its way.
  better = improvement(draft, roster, name, penalties, edit found)
  draft.calm(name, Watchlist.new(found))
  position = better else return false
  push_in(edit draft, name, position, found)
  true
}

type Verdict = colliding | improvable | content(Watchlist)

// Settling has to take the names in order. But most have nothing to do until a neighbor moves, and
// those can be found on every core.
fn survey<D: Draft>(draft: D, roster: Roster) -> List<Verdict> {
  var verdicts = List<Verdict>.filled(roster.names.size, :improvable)
  verdicts.parallel_chunks(batch, (first, edit chunk) => {
    var found = List<Obstacle>()
    for i, edit verdict in chunk {
      if collides(draft, first + i, edit found) {
        verdict = :colliding
      } else if improvement(draft, roster, first + i, roster.penalties(first + i), edit found)
          is none {
        verdict = :content(Watchlist.new(found))
      }
    }
  })

  verdicts
}

fn collides<D: Draft>(draft: D, name: Size, edit found: List<Obstacle>) -> Bool {
  :in_position(position) = draft.whereabouts(name) else return false
  draft.find_obstacles(name, u64(1) << position, edit found)
  not found.is_empty()
}

// Returns a position that the name should move to, if there is one. Either way, `found` then has
// all that's in the way of the positions that it would rather have.
fn improvement<D: Draft>(
  draft: D,
  roster: Roster,
  name: Size,
  penalties: [u16],
  edit found: List<Obstacle>,
) -> Choice? {
  match draft.whereabouts(name) {
    :in_position(current) => better_free_position(draft, name, current, penalties, edit found)
    :left_off => cheapest_way_in(draft, roster, name, penalties, edit found)
    :at_home => none
  }
}

// Returns the name's best-looking free position, if that's better than its current one.
fn better_free_position<D: Draft>(
  draft: D,
  name: Size,
  current: Choice,
  penalties: [u16],
  edit found: List<Obstacle>,
) -> Choice? {
  var better: u64 = 0
  for position, penalty in penalties { better |= u64(penalty < penalties[current]) << position }
  found.clear()
  if better != 0 { draft.find_obstacles(name, better, edit found) }
  for obstacle in found { better &= ~obstacle.positions }
  cheapest(better, position => penalties[position])
}

// Returns the position that costs least, among those where only less important names are in the
// way.
fn cheapest_way_in<D: Draft>(
  draft: D,
  roster: Roster,
  name: Size,
  penalties: [u16],
  edit found: List<Obstacle>,
) -> Choice? {
  entrant = roster.names[name]
  var open = first_bits(entrant.count)
  draft.find_obstacles(name, open, edit found)
  for obstacle in found {
    if roster.names[obstacle.name].rank >= entrant.rank { open &= ~obstacle.positions }
  }

  cheapest(open, position => penalties[position] + worth_in_the_way(position, found, roster))
}

// Of positions that cost the same, the first wins.
inline fn cheapest(positions: u64, cost_of: fn(Size) -> Int) -> Choice? {
  var best: Choice? = none, least_cost = Int.max_value()
  each_bit(positions, position => {
    cost = cost_of(position)
    if cost < least_cost { (best, least_cost) = (Choice(position), cost) }
  })

  best
}
