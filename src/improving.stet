// Moves one name to where it does better, without asking any other to step aside.

import ./draft { Draft, Obstacle, Watchlist, push_in, worth_in_the_way }
import ./packed { each_bit, first_bits }
import ./positions { Choice }
import ./roster { Roster }

// Covering another's kept position is worse than any looks, and than pushing out several names that
// nobody has proofread.
const covering_penalty = 30_000

// Moves a name if it can do better, leaves off those in its way, and returns whether it moved.
// `found` is scratch space.
pub fn improve<D: Draft>(
  edit draft: D,
  roster: Roster,
  name: Size,
  edit found: List<Obstacle>,
) -> Bool {
  better = improvement(draft, roster, name, edit found)

  // Whether it moves or not, it can do no better until something gets out of its way.
  draft.calm(name, Watchlist.new(found))
  position = better else return false
  push_in(edit draft, name, position, found)
  true
}

// Returns a position that the name should move to, if there is one. Either way, `found` then has
// all that's in the way of the positions that it would rather have.
pub fn improvement<D: Draft>(
  draft: D,
  roster: Roster,
  name: Size,
  edit found: List<Obstacle>,
) -> Choice? {
  found.clear()
  match draft.whereabouts(name) {
    :in_position(current) => better_free_position(draft, roster, name, current, edit found)
    :at_home => none
    :left_off => {
      draft.find_obstacles(name, first_bits(roster.names[name].count), edit found)
      cheapest_way_in(draft, roster, name, found)
    }
  }
}

// Returns the name's best-looking free position, if that's better than its current one.
inline fn better_free_position<D: Draft>(
  draft: D,
  roster: Roster,
  name: Size,
  current: Choice,
  edit found: List<Obstacle>,
) -> Choice? {
  looks = Looks.new(draft, roster, name)
  var better = looks.better_than(current)
  if better != 0 { draft.find_obstacles(name, better, edit found) }
  for obstacle in found { better &= ~obstacle.positions }
  cheapest(better, position => looks.penalty(position))
}

// Returns the position that costs least, among those where only less important names are in the
// way. `in_the_way` has the obstacles of all the name's positions.
pub fn cheapest_way_in<D: Draft>(
  draft: D,
  roster: Roster,
  name: Size,
  in_the_way: [Obstacle],
) -> Choice? {
  entrant = roster.names[name]
  var open = first_bits(entrant.count)
  for obstacle in in_the_way {
    if roster.names[obstacle.name].rank >= entrant.rank { open &= ~obstacle.positions }
  }

  if open == 0 { return none }
  looks = Looks.new(draft, roster, name)
  cheapest(
    open,
    position => looks.penalty(position) + worth_in_the_way(position, in_the_way, roster),
  )
}

// What each of one name's positions costs, whoever else is on the map.
data Looks { penalties: [u16], spoken_for: u64 }

inline fn Looks.new<D: Draft>(draft: D, roster: Roster, name: Size) -> Looks {
  Looks { penalties: roster.penalties(name), spoken_for: draft.spoken_for(name) }
}

inline fn Looks.penalty(self, position: Size) -> Int {
  Int(@penalties[position]) + covering_penalty * Int((@spoken_for >> position) & 1)
}

// Returns a mask of the positions that cost less than this one.
inline fn Looks.better_than(self, current: Size) -> u64 {
  limit = @penalty(current)
  var better: u64 = 0
  for position in 0..@penalties.size { better |= u64(@penalty(position) < limit) << position }
  better
}

// Of positions that cost the same, the first wins.
inline fn cheapest(positions: u64, cost_of: fn(Size) -> Int) -> Choice? {
  var best: Choice? = none, least_cost = Int.max_value()
  each_bit(positions, position => {
    cost = cost_of(position)
    if cost < least_cost { (best, least_cost) = (Choice(position), cost) }
  })

  best
}
