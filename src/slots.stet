// Where each name is at the moment, in the form that its neighbors read.

import ./packed { Boxes, PackedBox, lanes, nowhere }
import ./positions { Choice }
import ./roster { Name, Roster }
import ./scores { box_of }
import ./stencils { Stencil }

// A town's `box` is its name's, and has no width while that's left off. A river's is around all of
// its boxes, and is `nowhere` while it's left off.
pub data Slot {
  box: PackedBox = PackedBox { left: 0, top: 0, right: 0, bottom: 0 },
  worth: u16 = 0,
  choice: Choice = 0,
}

// The slot is up to date for a name of this kind and the choice that's in it.
pub spec fn Slot.shows(self, roster: Roster, name: Int, is_river: Bool) -> Bool {
  entry = roster.names.get(name) else return false
  entry.is_river == is_river
    and @worth == entry.worth
    and @choice <= entry.count
    and if is_river {
      @box
        == if @choice == entry.count {
          nowhere
        } else {
          roster.rivers[entry.shape_index].bounds[@choice]
        }
    } else if @choice == entry.count {
      @box.left == @box.right
    } else {
      @box == box_of(roster, name, @choice, 0)
    }
}

pub inline fn Slot.is_on_the_map(self) -> Bool { @box.left < @box.right }

pub inline fn Slot.new(roster: Roster, name: Size, choice: Choice) -> Slot {
  claim result.choice == choice
  claim if choice <= roster.names[name].count {
    result.shows(roster, name, roster.names[name].is_river)
  }

  entry = roster.names[name]
  if not entry.is_river {
    return town_slot(entry, roster.stencils[entry.shape_index], choice)
  }

  box = if entry.is_left_off(choice) {
    nowhere
  } else {
    roster.rivers[entry.shape_index].bounds[choice]
  }

  Slot { box, worth: entry.worth, choice }
}

pub inline fn town_slot(town: Name, stencil: Stencil, choice: Choice) -> Slot {
  (left, top) = (town.x + stencil.left[choice % lanes], town.y + stencil.top[choice % lanes])
  width = if town.is_left_off(choice) { 0 } else { stencil.width }
  box = PackedBox { left, top, right: left + width, bottom: top + stencil.height }
  Slot { box, worth: town.worth, choice }
}

// Visits each box of a river's name, unless it's plain that none overlaps any of `boxes`.
pub inline fn Slot.each_piece_near(
  self,
  boxes: Boxes,
  roster: Roster,
  river: Size,
  visit: fn(PackedBox),
) {
  if boxes.overlapping(@box) == 0 { return }
  spines = roster.rivers[roster.names[river].shape_index]
  for piece in 0..spines.pieces { visit(spines.box(@choice, piece)) }
}
