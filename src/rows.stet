// A *row* is as much of a name as fills the lanes of a vector: all of a town's positions, or the
// pieces of one position of a river's name. Code that goes by rows can treat the two alike.

import ./packed { Boxes, PackedBox, each_bit }
import ./roster { Name, Roster }

// A name's rows are those from `first[name]` up to the next name's. `bounds` has a box around each
// row, and `owners` has its name.
pub data Rows { first: List<u32>, bounds: List<PackedBox>, owners: List<u32> }

pub fn Rows.new(roster: Roster) -> Rows {
  count = roster.names.size + roster.rivers.sum(spines => spines.count())
  var rows = Rows { first: [0], bounds: [], owners: [] }
  rows.first.reserve(roster.names.size + 1)
  rows.bounds.reserve(count)
  rows.owners.reserve(count)
  for index, name in roster.names {
    if name.is_river {
      rows.bounds.extend(roster.rivers[name.shape_index].bounds)
    } else {
      rows.bounds.push(name.town_bounds(roster.stencils))
    }

    rows.owners.grow_to(rows.bounds.size, u32(index))
    rows.first.push(u32(rows.bounds.size))
  }

  rows
}

// Returns which of a name's own rows has one of its positions.
pub inline fn row_offset(name: Name, position: Size) -> Size {
  if name.is_river { position } else { 0 }
}

// `offset` is its place among its name's rows, and `wanted` is a mask of the positions in it that
// were asked for.
pub type Row { pub readonly offset: Size, pub readonly boxes: Boxes, wanted: u64, is_river: Bool }

// Visits each of a name's rows that has some of the positions in a mask.
pub inline fn each_row(roster: Roster, name: Size, positions: u64, visit: fn(Row)) {
  entry = roster.names[name]
  if entry.is_river {
    each_bit(positions, position => {
      boxes = roster.rivers[entry.shape_index].boxes(position)
      visit(Row { offset: position, boxes, wanted: u64(1) << position, is_river: true })
    })
  } else if positions != 0 {
    boxes = entry.town_boxes(roster.stencils)
    visit(Row { offset: 0, boxes, wanted: positions, is_river: false })
  }
}

// Turns a mask of the row's boxes into one of the wanted positions that they belong to.
pub inline fn Row.positions_of(self, boxes: u64) -> u64 {
  if @is_river { @wanted * u64(boxes != 0) } else { @wanted & boxes }
}
