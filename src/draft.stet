// A layout that's being worked on, in which names may still overlap.

import ./positions { Choice, Whereabouts }
import ./roster { Roster }

// A name that's on the map, and a mask of another name's positions that it overlaps.
pub data Obstacle { name: u32, positions: u64 }

pub trait Draft {
  whereabouts(self, name: Size) -> Whereabouts

  put(edit self, name: Size, position: Choice)

  leave_off(edit self, name: Size)

  // Replaces `found` with what's in the way of some of a name's positions, which are given as a
  // mask. An obstacle may be listed several times, but only once for each position.
  find_obstacles(self, name: Size, positions: u64, edit found: List<Obstacle>)

  // A name is *disturbed* if it might move. Once it's calm, it's disturbed again when it's moved
  // from a position or left off, or when a name in `watched` moves out of its way. A draft may also
  // always say that it's disturbed.
  is_disturbed(self, name: Size) -> Bool

  calm(edit self, name: Size, watched: Watchlist)

  // Only a revision has the last two. This returns a mask of a name's positions that are *spoken
  // for*, by an area, a pin that holds or another's kept position.
  spoken_for(self, _name: Size) -> u64 { 0 }

  // Takes a kept name home, if nothing there has the right to stay, and leaves off those in its
  // way. Returns whether it did.
  go_home(edit self, _name: Size) -> Bool { false }
}

// A rough set of names, which may have more than were put in it.
pub type Watchlist { bits: u64 }

pub fn Watchlist.new(obstacles: [Obstacle]) -> Watchlist {
  var bits: u64 = 0
  for obstacle in obstacles { bits |= u64(1) << (obstacle.name % 64) }
  Watchlist { bits }
}

pub inline fn Watchlist.may_have(self, name: Size) -> Bool { (@bits >> (name % 64)) & 1 == 1 }

// Returns what it would cost to leave off the obstacles in one position's way.
pub inline fn worth_in_the_way(position: Size, obstacles: [Obstacle], roster: Roster) -> Int {
  obstacles.sum(it => Int((it.positions >> position) & 1) * roster.names[it.name].worth)
}

// Puts a name in a position, and leaves off those of the obstacles that are in its way.
pub fn push_in<D: Draft>(edit draft: D, name: Size, position: Choice, obstacles: [Obstacle]) {
  for obstacle in obstacles {
    if (obstacle.positions >> position) & 1 == 1 { draft.leave_off(obstacle.name) }
  }

  draft.put(name, position)
}
