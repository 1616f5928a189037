// A draft that looks only at each name's listed neighbors.

import ./draft { Draft, Obstacle, Watchlist }
import ./neighbors { Neighbors }
import ./packed { Boxes }
import ./positions { Choice, Whereabouts }
import ./roster { Roster }
import ./rows { each_row }
import ./slots { Slot }

pub type NeighborDraft {
  roster: read Roster,
  neighbors: read Neighbors,
  slots: List<Slot>,
  disturbed: List<Bool>,
  watched: List<Watchlist>,
} where disturbed.size == slots.size and watched.size == slots.size

// `slots` has one for each name.
pub fn NeighborDraft.new(
  roster: Roster,
  neighbors: Neighbors,
  take slots: List<Slot>,
) -> NeighborDraft {
  disturbed = List.filled(slots.size, true)
  watched = List.filled(slots.size, Watchlist.new([]))
  NeighborDraft { roster, neighbors, slots, disturbed, watched }
}

pub NeighborDraft is Draft {
  fn whereabouts(self, name: Size) -> Whereabouts {
    slot = @slots[name]
    if slot.is_on_the_map() { :in_position(slot.choice) } else { :left_off }
  }

  fn put(edit self, name: Size, position: Choice) { @choose(name, position) }

  fn leave_off(edit self, name: Size) { @choose(name, @roster.names[name].left_off()) }

  fn find_obstacles(self, name: Size, positions: u64, edit found: List<Obstacle>) {
    @list_obstacles(name, positions, edit found)
  }

  fn is_disturbed(self, name: Size) -> Bool { @disturbed[name] }

  fn calm(edit self, name: Size, watched: Watchlist) {
    (@disturbed[name], @watched[name]) = (false, watched)
  }
}

fn NeighborDraft.choose(edit self, name: Size, choice: Choice) {
  for link in @neighbors.near(@roster, name, @slots[name].choice) {
    other = link.neighbor()
    @disturbed[other] |= @watched[other].may_have(name)
  }

  @disturbed[name] = true
  @slots[name] = Slot.new(@roster, name, choice)
}

simd fn NeighborDraft.list_obstacles(self, name: Size, positions: u64, edit found: List<Obstacle>) {
  // Every neighbor is written, and only those in the way stay, since a branch would be a toss-up.
  var count = 0
  each_row(@roster, name, positions, row => {
    index = @neighbors.first_row[name] + row.offset
    found.grow_to(count + @neighbors.in_row(index).size, Obstacle { name: 0, positions: 0 })
    @each_neighbor(row.boxes, index, (other, hits) => {
      blocked = row.positions_of(hits)
      found[count] = Obstacle { name: other, positions: blocked }
      count += Int(blocked != 0)
    })
  })

  found.truncate(count)
}

// Visits names in a row, with a mask of the boxes that each overlaps. It may skip those with none.
inline fn NeighborDraft.each_neighbor(self, boxes: Boxes, row: Size, visit: fn(u32, u64)) {
  for link in @neighbors.towns(row) {
    slot = @slots[link.neighbor()]
    hits = boxes.overlapping(slot.box)
    visit(link.neighbor(), if slot.is_on_the_map() { hits } else { 0 })
  }

  for link in @neighbors.rivers(row) {
    var hits: u64 = 0
    @slots[link.neighbor()].each_piece_near(boxes, @roster, link.neighbor(), box => {
      hits |= boxes.overlapping(box)
    })

    if hits != 0 { visit(link.neighbor(), hits) }
  }
}
