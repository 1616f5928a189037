// Lets in a name that's left off, if need be by having the one name in its way step aside.
//
// On a crowded map most names can't be let in, and each is tried again and again. So the usher
// remembers who was in the way, which is still true of all that haven't moved since.

import ./draft { Draft, Obstacle, Watchlist, push_in }
import ./improving { cheapest_way_in }
import ./packed { each_bit, first_bits }
import ./positions { Whereabouts }
import ./roster { Roster }
import ./steps { Opening, cheapest_step }

// `found` is scratch space. The rest have an item for each name:
// - `surroundings` has the most important name in the way of each position that it may step to,
//   when it last looked.
// - `excuses` has the names that kept it out, when it last couldn't be let in.
pub type Usher {
  surroundings: List<List<Sighting>>,
  excuses: List<List<Sighting>>,
  found: List<Obstacle> = [],
}

// An obstacle, and where it was.
data Sighting { positions: u64, name: u32, whereabouts: Whereabouts }

inline fn Sighting.still_holds<D: Draft>(self, draft: D) -> Bool {
  draft.whereabouts(@name) == @whereabouts
}

inline fn sighting_of<D: Draft>(obstacle: Obstacle, draft: D) -> Sighting {
  Sighting {
    positions: obstacle.positions,
    name: obstacle.name,
    whereabouts: draft.whereabouts(obstacle.name),
  }
}

// Returns a mask of the positions that a name may take in a step.
inline fn allowed<D: Draft>(draft: D, roster: Roster, name: Size) -> u64 {
  first_bits(roster.names[name].count) & ~draft.spoken_for(name)
}

pub fn Usher.new(name_count: Size) -> Usher {
  Usher { surroundings: List.filled(name_count, []), excuses: List.filled(name_count, []) }
}

// Returns true only if each allowed position is still blocked, and no step would clear it.
pub fn Usher.is_excused<D: Draft>(self, draft: D, roster: Roster, name: Size) -> Bool {
  if @excuses[name].is_empty() { return allowed(draft, roster, name) == 0 }
  @excuses[name].all(seen => seen.still_holds(draft))
}

// Places a name that's left off, if it can push in or a step makes room for it, and returns whether
// it did. Otherwise the name has an excuse. `in_the_way` is scratch space.
pub fn Usher.let_in<D: Draft>(
  edit self,
  edit draft: D,
  roster: Roster,
  name: Size,
  edit in_the_way: List<Obstacle>,
) -> Bool {
  draft.find_obstacles(name, first_bits(roster.names[name].count), edit in_the_way)
  if draft.is_disturbed(name) {
    draft.calm(name, Watchlist.new(in_the_way))
    if cheapest_way_in(draft, roster, name, in_the_way) is some(position) {
      push_in(edit draft, name, position, in_the_way)
      return true
    }
  }

  openings = @look_for_openings(draft, roster, name, in_the_way)
  step = cheapest_step(draft, roster, name, in_the_way, openings) else return false
  @excuses[name].clear()
  step.make(edit draft, name, in_the_way)
  true
}

// Each name that closes off a step becomes part of the entrant's excuse.
fn Usher.look_for_openings<D: Draft>(
  edit self,
  draft: D,
  roster: Roster,
  name: Size,
  in_the_way: [Obstacle],
) -> List<Opening> {
  rank = roster.names[name].rank
  @excuses[name].clear()

  // A position is lost if two names that are at least as important are in its way.
  var once: u64 = 0, lost = ~allowed(draft, roster, name)
  for obstacle in in_the_way {
    if roster.names[obstacle.name].rank < rank or obstacle.positions & ~lost == 0 { continue }
    (once, lost) = (once | obstacle.positions, lost | (once & obstacle.positions))
    @excuses[name].push(sighting_of(obstacle, draft))
  }

  var openings = List<Opening>(), untried = once & ~lost
  for first in in_the_way {
    mover = first.name
    if roster.names[mover].rank < rank or first.positions & untried == 0 { continue }
    var ways_in: u64 = 0, wanted: u64 = 0
    for obstacle in in_the_way {
      if obstacle.name == mover { ways_in |= obstacle.positions & untried }
    }

    untried &= ~ways_in
    each_bit(ways_in, way_in => { wanted |= ~roster.meeting(mover, name, way_in) })
    asides = @room_for(draft, roster, mover, wanted & allowed(draft, roster, mover), name)
    if asides != 0 { openings.push(Opening { mover, ways_in, asides }) }
  }

  openings
}

// Returns those of the mover's `wanted` positions where all that's in the way is less important
// than the entrant.
fn Usher.room_for<D: Draft>(
  edit self,
  draft: D,
  roster: Roster,
  mover: Size,
  wanted: u64,
  entrant: Size,
) -> u64 {
  possible = @not_ruled_out(draft, roster, mover, wanted, entrant)
  if possible == 0 { return 0 }

  // A huge name may have thousands in its way, but only one for each position has to be kept.
  var unseen = allowed(draft, roster, mover)
  draft.find_obstacles(mover, unseen, edit @found)
  @found.sort_by(obstacle => ~roster.names[obstacle.name].rank)
  @surroundings[mover].clear()
  for obstacle in @found {
    if obstacle.positions & unseen != 0 { @surroundings[mover].push(sighting_of(obstacle, draft)) }
    unseen &= ~obstacle.positions
  }

  @not_ruled_out(draft, roster, mover, possible, entrant)
}

// As `room_for`, but by the mover's surroundings as they were last seen. Each name that rules out a
// position joins the entrant's excuse.
fn Usher.not_ruled_out<D: Draft>(
  edit self,
  draft: D,
  roster: Roster,
  mover: Size,
  wanted: u64,
  entrant: Size,
) -> u64 {
  var possible = wanted
  for seen in @surroundings[mover] {
    if seen.positions & possible == 0 or not seen.still_holds(draft) { continue }
    if roster.names[seen.name].rank < roster.names[entrant].rank { continue }
    possible &= ~seen.positions
    @excuses[entrant].push(seen)
  }

  possible
}
