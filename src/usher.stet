// Lets in a name that's left off, by having the one name in its way step aside.
//
// On a crowded map most names can't be let in, and each is tried again and again. So the usher
// remembers who was in the way, which is still true of all that haven't moved since.

import ./draft { Draft, Obstacle, push_in, worth_in_the_way }
import ./packed { each_bit }
import ./positions { Choice, Whereabouts }
import ./roster { Roster }

// `found` is scratch space. The rest have an item for each name:
// - `allowed` is a mask of the positions that it may take in a step.
// - `surroundings` has the most important name in the way of each of those, when it last looked.
// - `excuses` has the names that kept it out, when it last couldn't be let in.
pub type Usher {
  allowed: List<u64>,
  surroundings: List<List<Sighting>>,
  excuses: List<List<Sighting>>,
  found: List<Obstacle> = [],
}

// An obstacle, and where it was.
data Sighting { positions: u64, name: u32, whereabouts: Whereabouts }

// The entrant takes the position `way_in`, and `mover` takes `aside`. The least step is the best.
data Step { cost: Int, way_in: Choice, aside: Choice, mover: u32 }

Step is Ordered

pub fn Usher.new(take allowed: List<u64>) -> Usher {
  unseen = List<List<Sighting>>.filled(allowed.size, [])
  Usher { allowed, surroundings: unseen, excuses: unseen }
}

// Returns true only if each allowed position is still blocked, and no step would clear it.
pub fn Usher.is_excused<D: Draft>(self, draft: D, name: Size) -> Bool {
  if @excuses[name].is_empty() { return @allowed[name] == 0 }
  @excuses[name].all(seen => seen.still_holds(draft))
}

inline fn Sighting.still_holds<D: Draft>(self, draft: D) -> Bool {
  draft.whereabouts(@name) == @whereabouts
}

inline fn sighting_of<D: Draft>(obstacle: Obstacle, draft: D) -> Sighting {
  Sighting {
    positions: obstacle.positions,
    name: obstacle.name,
    whereabouts: draft.whereabouts(obstacle.name),
  }
}

// Places a name that's left off, if a step makes room for it, and returns whether it did. The less
// important names under either new position are left off. `in_the_way` has all that's in the way of
// its positions, each of which must be blocked by a name that's at least as important.
pub fn Usher.let_in<D: Draft>(
  edit self,
  edit draft: D,
  roster: Roster,
  name: Size,
  in_the_way: [Obstacle],
) -> Bool {
  step = @cheapest_step(draft, roster, name, in_the_way) else return false
  @excuses[name].clear()
  for (moving, position) in [(Size(step.mover), step.aside), (name, step.way_in)] {
    draft.find_obstacles(moving, u64(1) << position, edit @found)
    push_in(edit draft, moving, position, @found)
  }

  true
}

// If there's none, this leaves the name with an excuse.
fn Usher.cheapest_step<D: Draft>(
  edit self,
  draft: D,
  roster: Roster,
  name: Size,
  in_the_way: [Obstacle],
) -> Step? {
  rank = roster.names[name].rank
  @excuses[name].clear()

  // A position is lost if two names that are at least as important are in its way.
  var once: u64 = 0, lost = ~@allowed[name]
  for obstacle in in_the_way {
    if roster.names[obstacle.name].rank < rank or obstacle.positions & ~lost == 0 { continue }
    (once, lost) = (once | obstacle.positions, lost | (once & obstacle.positions))
    @excuses[name].push(sighting_of(obstacle, draft))
  }

  var best: Step? = none, untried = once & ~lost
  for first in in_the_way {
    mover = first.name
    if roster.names[mover].rank < rank or first.positions & untried == 0 { continue }
    var ways_in: u64 = 0, wanted: u64 = 0
    for obstacle in in_the_way {
      if obstacle.name == mover { ways_in |= obstacle.positions & untried }
    }

    untried &= ~ways_in
    each_bit(ways_in, way_in => { wanted |= ~roster.meeting(mover, name, way_in) })
    asides = @room_for(draft, roster, mover, wanted & @allowed[mover], name)
    if asides == 0 { continue }

    // The mover is among those in the way, but it isn't lost.
    :in_position(current) = draft.whereabouts(mover) else panic("no step may cover a home")
    saved = roster.penalties(mover)[current] + roster.names[mover].worth
    each_bit(ways_in, way_in => {
      entry = roster.penalties(name)[way_in] + worth_in_the_way(way_in, in_the_way, roster) - saved
      each_bit(asides & ~roster.meeting(mover, name, way_in), aside => {
        cost = entry + roster.penalties(mover)[aside] + worth_in_the_way(aside, @found, roster)
        step = Step { cost, way_in: Choice(way_in), aside: Choice(aside), mover }
        best = min(best else step, step)
      })
    })
  }

  best
}

// Returns those of the mover's `wanted` positions where all that's in the way is less important
// than the entrant. If there are any, `found` then has all that's in their way.
fn Usher.room_for<D: Draft>(
  edit self,
  draft: D,
  roster: Roster,
  mover: Size,
  wanted: u64,
  entrant: Size,
) -> u64 {
  possible = @not_ruled_out(draft, roster, mover, wanted, entrant)
  if possible == 0 { return 0 }

  // A huge name may have thousands in its way, but only one for each position has to be kept.
  draft.find_obstacles(mover, @allowed[mover], edit @found)
  @found.sort_by(obstacle => ~roster.names[obstacle.name].rank)
  @surroundings[mover].clear()
  var unseen = @allowed[mover]
  for obstacle in @found {
    if obstacle.positions & unseen != 0 { @surroundings[mover].push(sighting_of(obstacle, draft)) }
    unseen &= ~obstacle.positions
  }

  @not_ruled_out(draft, roster, mover, possible, entrant)
}

// As `room_for`, but by the mover's surroundings as they were last seen. Each name that rules out a
// position joins the entrant's excuse.
fn Usher.not_ruled_out<D: Draft>(
  edit self,
  draft: D,
  roster: Roster,
  mover: Size,
  wanted: u64,
  entrant: Size,
) -> u64 {
  var possible = wanted
  for seen in @surroundings[mover] {
    if seen.positions & possible == 0 or not seen.still_holds(draft) { continue }
    if roster.names[seen.name].rank < roster.names[entrant].rank { continue }
    possible &= ~seen.positions
    @excuses[entrant].push(seen)
  }

  possible
}
