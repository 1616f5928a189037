// A board for any map, which the search uses where lists of neighbors don't suit. The map is cut
// into cells, each of which keeps the shown boxes that reach into it, packed so that vector
// instructions can measure a box against eight others at once.
//
// Every box is known from the start, so its cells are looked up once, in the mesh, and only cells
// that some box reaches exist. Empty space costs nothing, however far apart the features are.

import ./board { Board, Footprint, Overlap }
import ./geometry { Rect }
import ./mesh { Mesh }
import ./packed { each_bit }

// A cell keeps its boxes in blocks of this many, with one in each lane of a vector.
const block_size = 8

// The entries of footprint f are `entries[starts[f]..starts[f + 1]]`.
pub type Grid { starts: List<u32>, entries: List<Entry>, cells: List<Cell> }

// One box in one of its cells. `slot` is its place there, while it's shown.
type Entry { box: OwnedBox, cell: u32, slot: u32 = 0 }

// A box, with the name that it belongs to. The default has no area, and so overlaps nothing. It
// fills the lanes that aren't in use.
type OwnedBox {
  left: i32 = 0,
  top: i32 = 0,
  right: i32 = 0,
  bottom: i32 = 0,
  name: u32 = 0,
  worth: u32 = 0,
}

// The first `size` slots are in use. Slot s is in lane `s % block_size` of block `s / block_size`.
type Cell { left: i32, top: i32, size: u32 = 0, blocks: List<Block> = [] }

type Block {
  left: [i32; block_size] = [0; block_size],
  top: [i32; block_size] = [0; block_size],
  right: [i32; block_size] = [0; block_size],
  bottom: [i32; block_size] = [0; block_size],
  name: [u32; block_size] = [0; block_size],
  worth: [u32; block_size] = [0; block_size],
  entry: [u32; block_size] = [0; block_size],
}

pub fn Grid.new(footprints: [Footprint]) -> Grid {
  mesh = Mesh.new(footprints)
  var grid = Grid { starts: [0], entries: [], cells: [] }, cell_at = Map<(i32, i32), u32>()
  for footprint in footprints {
    for box in footprint.boxes {
      columns = mesh.columns_of(box)
      for top in mesh.rows_of(box) {
        for left in columns {
          cell = cell_at.get_or_insert((left, top), u32(grid.cells.size))
          if cell == grid.cells.size { grid.cells.push(Cell { left, top }) }
          grid.entries.push(Entry { box: owned_box(box, footprint), cell })
        }
      }
    }

    grid.starts.push(u32(grid.entries.size))
  }

  grid
}

fn owned_box(box: Rect, footprint: Footprint) -> OwnedBox {
  OwnedBox {
    left: i32(box.left),
    top: i32(box.top),
    right: i32(box.right),
    bottom: i32(box.bottom),
    name: u32(footprint.name),
    worth: footprint.worth,
  }
}

pub Grid is Board {
  fn show(edit self, footprint: Size) {
    (first, end) = @span_of(footprint)
    for index in first..end {
      edit entry = @entries[index]
      edit cell = @cells[entry.cell]
      if cell.size == cell.blocks.size * block_size { cell.blocks.push(Block {}) }
      entry.slot = cell.size
      cell.store(entry.slot, entry.box, u32(index))
      cell.size += 1
    }
  }

  // A cell's last box moves into the gap, which keeps the lanes full.
  fn hide(edit self, footprint: Size) {
    (first, end) = @span_of(footprint)
    for index in first..end {
      gap = @entries[index].slot
      edit cell = @cells[@entries[index].cell]
      cell.size -= 1
      last = cell.blocks[cell.size / block_size].entry[cell.size % block_size]
      @entries[last].slot = gap
      cell.store(gap, @entries[last].box, last)
      cell.store(cell.size, OwnedBox {}, 0)
    }
  }

  fn overlap(self, footprint: Size) -> Overlap { measure(@entries_of(footprint), @cells) }

  fn blockers(self, footprint: Size) -> List<Size> {
    var names = List<Size>()
    list_blockers(edit names, @entries_of(footprint), @cells)
    names.sort()
    names.dedup()
    names
  }
}

// A name is listed once for each pair of boxes that overlap.
simd fn list_blockers(edit names: List<Size>, entries: [Entry], cells: [Cell]) {
  for entry in entries {
    cell = cells[entry.cell]
    for block in cell.blocks[..(Int(cell.size) + block_size - 1) / block_size] {
      (widths, _, _) = block.meet(entry.box, cell)
      var met: u64 = 0
      for k in 0..block_size { met |= u64(widths[k] > 0) << k }
      each_bit(met, k => names.push(block.name[k]))
    }
  }
}

fn Grid.entries_of(self, footprint: Size) -> [Entry] {
  (first, end) = @span_of(footprint)
  @entries[first..end]
}

inline fn Grid.span_of(self, footprint: Size) -> (u32, u32) {
  (@starts[footprint], @starts[footprint + 1])
}

inline fn Cell.store(edit self, slot: u32, box: OwnedBox, entry: u32) {
  edit block = @blocks[slot / block_size]
  lane = slot % block_size
  block.left[lane] = box.left
  block.top[lane] = box.top
  block.right[lane] = box.right
  block.bottom[lane] = box.bottom
  block.name[lane] = box.name
  block.worth[lane] = box.worth
  block.entry[lane] = entry
}

// The hot loop. Two boxes can meet in several cells, so a pair only counts in the cell that has the
// top left corner of what they share.
//
// The wrapping operators spare each lane a guard. The totals are exact unless they outgrow 64 bits.
// That would need millions of the largest boxes in one pile, and the search never makes a pile.
simd fn measure(entries: [Entry], cells: [Cell]) -> Overlap {
  claim is_exact(
    result.area,
    range_list(0, block_size).sum(k => lane_total(entries, cells, k, :area)),
  )
  claim is_exact(
    result.stakes,
    range_list(0, block_size).sum(k => lane_total(entries, cells, k, :stakes)),
  )

  var areas = [u64(0); block_size], stakes = [u64(0); block_size]
  for done, entry in entries {
    invariant every k in 0..block_size {
      is_exact(areas[k], lane_total(entries[..done], cells, k, :area))
        and is_exact(stakes[k], lane_total(entries[..done], cells, k, :stakes))
    }

    box = entry.box
    cell = cells[entry.cell]
    blocks = cell.blocks[..(Int(cell.size) + block_size - 1) / block_size]
    for at, block in blocks {
      invariant every k in 0..block_size {
        is_exact(
          areas[k],
          lane_total(entries[..done], cells, k, :area)
            + cell_total(box, cell, blocks[..at], k, :area),
        )
          and is_exact(
            stakes[k],
            lane_total(entries[..done], cells, k, :stakes)
              + cell_total(box, cell, blocks[..at], k, :stakes),
          )
      }

      (widths, heights, worths) = block.meet(box, cell)
      for k in 0..block_size {
        areas[k] = areas[k] +% u64(widths[k]) * u64(heights[k])
        stakes[k] = stakes[k] +% u64(worths[k])
      }
    }
  }

  var area: u64 = 0, stake: u64 = 0
  for k in 0..block_size {
    invariant is_exact(area, range_list(0, k).sum(lane => lane_total(entries, cells, lane, :area)))
    invariant is_exact(
      stake,
      range_list(0, k).sum(lane => lane_total(entries, cells, lane, :stakes)),
    )

    area = area +% areas[k]
    stake = stake +% stakes[k]
  }

  Overlap { area: Int(area), stakes: Int(stake) }
}

type PerLane = [u32; block_size]

// Returns the width and height that a box shares with each of a block's, and what's at stake.
inline fn Block.meet(self, box: OwnedBox, cell: Cell) -> (PerLane, PerLane, PerLane) {
  claim every k in 0..block_size {
    result.0[k] * result.1[k] == pair_total(box, cell, self, k, :area)
      and result.2[k] == pair_total(box, cell, self, k, :stakes)
  }

  var widths = [u32(0); block_size], heights = [u32(0); block_size], worths = [u32(0); block_size]
  for k in 0..block_size {
    left = max(box.left, @left[k])
    top = max(box.top, @top[k])
    right = min(box.right, @right[k])
    bottom = min(box.bottom, @bottom[k])
    counts = (left < right)
      & (top < bottom)
      & (left >= cell.left)
      & (top >= cell.top)
      & (@name[k] != box.name)
    widths[k] = if counts { u32.wrap(right -% left) } else { 0 }
    heights[k] = u32.wrap(bottom -% top)
    worths[k] = if counts { min(box.worth, @worth[k]) } else { 0 }
  }

  (widths, heights, worths)
}

spec type Quantity = area | stakes

spec fn is_exact(found: Int, total: Int) -> Bool { total >= 1 << 64 or found == total }

spec fn lane_total(entries: [Entry], cells: [Cell], lane: Int, quantity: Quantity) -> Int {
  claim result >= 0

  entries.sum(entry => entry_total(entry, cells, lane, quantity))
}

spec fn entry_total(entry: Entry, cells: [Cell], lane: Int, quantity: Quantity) -> Int {
  claim result >= 0

  cell = cells.get(entry.cell) else return 0
  used = min((cell.size + block_size - 1) / block_size, cell.blocks.size)
  cell_total(entry.box, cell, cell.blocks[..used], lane, quantity)
}

spec fn cell_total(
  box: OwnedBox,
  cell: Cell,
  blocks: [Block],
  lane: Int,
  quantity: Quantity,
) -> Int {
  claim result >= 0

  blocks.sum(block => pair_total(box, cell, block, lane, quantity))
}

// One box against one other, in exact arithmetic.
spec fn pair_total(box: OwnedBox, cell: Cell, block: Block, lane: Int, quantity: Quantity) -> Int {
  claim result >= 0

  if not (0 <= lane < block_size) or block.name[lane] == box.name { return 0 }
  (left, top) = (max(box.left, block.left[lane]), max(box.top, block.top[lane]))
  width = min(box.right, block.right[lane]) - left
  height = min(box.bottom, block.bottom[lane]) - top
  if width <= 0 or height <= 0 or left < cell.left or top < cell.top { return 0 }
  match quantity {
    :area => width * height
    :stakes => min(box.worth, block.worth[lane])
  }
}
