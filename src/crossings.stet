// Keeps a tally for each town of the rivers' names that are in its way at the moment.
//
// Most towns are near a river, but few are near the place where its name is. So a river's name
// updates those few as it moves, and a visit to a town needn't look for it.

import ./neighbors { Neighbors }
import ./positions { Choice }
import ./roster { Roster }
import ./spines { Spines }
import ./tallies { Tally }

// It covers the names from `first` on, and `entry_of` has each one's index in `tallies` and
// `counts`. Entry 0 stays empty, for all the towns that have no river's name near them. `free` has
// the other entries that aren't in use.
pub type Crossings {
  first: Size,
  pub readonly entry_of: List<u32>,
  pub readonly tallies: List<Tally> = [Tally {}],
  counts: List<u32> = [0],
  free: List<u32> = [],
} where counts.size == tallies.size

// Every river's name starts off the map.
pub fn Crossings.new(first: Size, end: Size) -> Crossings {
  Crossings { first, entry_of: List.filled(end - first, 0) }
}

// Changes the choice of a river's name.
pub simd fn Crossings.move(
  edit self,
  roster: Roster,
  neighbors: Neighbors,
  river: Size,
  from: Choice,
  to: Choice,
) {
  (name, row) = (roster.names[river], neighbors.first_row[river])
  spines = roster.rivers[name.shape_index]
  if not name.is_left_off(from) {
    for link in neighbors.towns(row + from) {
      offset = Size.of(Int(link.neighbor()) - @first) else continue
      entry = @entry_of.get(offset) else continue
      @counts[entry] -= 1
      if @counts[entry] == 0 {
        (@entry_of[offset], @tallies[entry]) = (0, Tally {})
        @free.push(entry)
      } else {
        var part = Tally {}
        add_river(edit part, roster, link.neighbor(), spines, from, name.worth)
        @tallies[entry].subtract(part)
      }
    }
  }

  if not name.is_left_off(to) {
    for link in neighbors.towns(row + to) {
      offset = Size.of(Int(link.neighbor()) - @first) else continue
      if offset >= @entry_of.size { continue }
      if @entry_of[offset] == 0 { @entry_of[offset] = @free.pop() else @new_entry() }
      entry = @entry_of[offset]
      @counts[entry] += 1
      add_river(edit @tallies[entry], roster, link.neighbor(), spines, to, name.worth)
    }
  }
}

fn Crossings.new_entry(edit self) -> u32 {
  @tallies.push(Tally {})
  @counts.push(0)
  u32(@counts.size - 1)
}

inline fn add_river(
  edit tally: Tally,
  roster: Roster,
  town: Size,
  spines: Spines,
  position: Size,
  worth: u16,
) {
  name = roster.names[town]
  boxes = name.town_boxes(roster.stencils)
  var sum = copy tally
  for piece in 0..spines.pieces {
    sum.add(boxes, spines.box(position, piece), min(worth, name.worth))
  }

  tally = sum
}
