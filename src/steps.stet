// Picks among the steps that would let a name in, and makes one.

import ./draft { Draft, Obstacle, push_in, worth_in_the_way }
import ./packed { each_bit }
import ./positions { Choice }
import ./roster { Roster }

// Apart from `mover`, only names that are less important than the entrant are in the way of its
// positions in `ways_in`, or of the mover's own in `asides`.
pub data Opening { mover: u32, ways_in: u64, asides: u64 }

// The entrant takes the position `way_in`, and `mover` takes `aside`. The least step is the best.
pub type Step { cost: Int, way_in: Choice, aside: Choice, mover: u32 }

Step is Ordered

// `in_the_way` has the obstacles of all the entrant's positions.
pub fn cheapest_step<D: Draft>(
  draft: D,
  roster: Roster,
  entrant: Size,
  in_the_way: [Obstacle],
  openings: [Opening],
) -> Step? {
  var best: Step? = none, near_mover = List<Obstacle>()
  for opening in openings {
    mover = opening.mover
    :in_position(current) = draft.whereabouts(mover) else panic("no step may cover a home")
    draft.find_obstacles(mover, opening.asides, edit near_mover)

    // The mover is among those in the way, but it isn't lost.
    saved = roster.penalties(mover)[current] + roster.names[mover].worth
    each_bit(opening.ways_in, way_in => {
      entry =
        roster.penalties(entrant)[way_in] + worth_in_the_way(way_in, in_the_way, roster) - saved
      each_bit(opening.asides & ~roster.meeting(mover, entrant, way_in), aside => {
        cost = entry + roster.penalties(mover)[aside] + worth_in_the_way(aside, near_mover, roster)
        step = Step { cost, way_in: Choice(way_in), aside: Choice(aside), mover }
        best = min(best else step, step)
      })
    })
  }

  best
}

// The entrant pushes out all that's in its way, and the mover then comes back in its new position.
pub fn Step.make<D: Draft>(self, edit draft: D, entrant: Size, in_the_way: [Obstacle]) {
  push_in(edit draft, entrant, @way_in, in_the_way)
  var near_mover = List<Obstacle>()
  draft.find_obstacles(@mover, u64(1) << @aside, edit near_mover)
  push_in(edit draft, @mover, @aside, near_mover)
}
