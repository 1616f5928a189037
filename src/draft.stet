// A layout that's being worked on, in which names may still overlap.

// A name that's on the map, and a mask of another name's positions that it overlaps.
pub data Obstacle { name: u32, positions: u64 }

pub trait Draft {
  // Returns the index of a name's position, or its count of positions if it's left off.
  choice(self, name: Size) -> Size

  choose(edit self, name: Size, choice: Size)

  // Replaces `found` with what's in the way of some of a name's positions, which are given as a
  // mask. An obstacle may be listed several times, but only once for each position.
  find_obstacles(self, name: Size, positions: u64, edit found: List<Obstacle>)

  // Every name starts out *disturbed*, and is again whenever it or a neighbor makes a choice. A
  // draft that doesn't know who is near whom may always say that it is.
  is_disturbed(self, name: Size) -> Bool

  calm(edit self, name: Size)
}
