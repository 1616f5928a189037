// Cuts a map into the grid's columns and rows.
//
// Two boxes meet in the cell that has the top left corner of what they share. That corner is on a
// left edge and a top edge, so the only columns and rows that are needed are those where some box
// starts. A box that's far larger than the map then has no more cells than the map does.

import sorted/numbers
import ./board { Footprint }
import ./geometry { Rect }

pub type Mesh { columns: Axis, rows: Axis }

// `starts` has where each column or row begins, in rising order. They're multiples of `spacing`.
type Axis { spacing: Spacing, starts: List<i32> }

type Spacing = Int where 1 <= it < 1 << 32

// A cell is about this many boxes wide and high.
const boxes_across = 2
const boxes_down = 3

// Cells are only made smaller while the average box reaches no more than this many.
const most_cells_per_box = 6

// Cells that are sized by the boxes' root mean square give few cells for each box, but one huge box
// makes them all huge. So they're halved from there toward the median's size.
pub fn Mesh.new(footprints: [Footprint]) -> Mesh {
  var boxes = List<Rect>()
  for footprint in footprints { boxes.extend(footprint.boxes) }

  (usual_width, width) = median_and_rms(boxes.map(box => boxes_across * box.width()))
  (usual_height, height) = median_and_rms(boxes.map(box => boxes_down * box.height()))
  var mesh = Mesh.with_spacing(boxes, width, height)
  while mesh.columns.spacing >= 2 * usual_width or mesh.rows.spacing >= 2 * usual_height {
    finer = Mesh.with_spacing(
      boxes,
      max(mesh.columns.spacing / 2, usual_width),
      max(mesh.rows.spacing / 2, usual_height),
    )

    cells = boxes.sum(box => finer.columns_of(box).size * finer.rows_of(box).size)
    if cells > most_cells_per_box * boxes.size { break }
    mesh = finer
  }

  mesh
}

// These return the left edges of a box's columns, and the top edges of its rows.
pub fn Mesh.columns_of(self, box: Rect) -> [i32] { @columns.between(box.left, box.right) }
pub fn Mesh.rows_of(self, box: Rect) -> [i32] { @rows.between(box.top, box.bottom) }

fn Mesh.with_spacing(boxes: [Rect], width: Spacing, height: Spacing) -> Mesh {
  Mesh {
    columns: Axis.new(width, boxes, box => box.left),
    rows: Axis.new(height, boxes, box => box.top),
  }
}

fn median_and_rms(take sizes: List<Int>) -> (Spacing, Spacing) {
  if sizes.is_empty() { return (1, 1) }
  numbers.sort_ints(edit sizes)
  var squares: i128 = 0
  for size in sizes { squares += size * size }
  (sizes[sizes.size / 2], Int(squares / sizes.size).isqrt())
}

fn Axis.new(spacing: Spacing, boxes: [Rect], edge_of: fn(Rect) -> Int) -> Axis {
  var starts = Set<i32>()
  for box in boxes { starts.add(i32(edge_of(box).floor_div(spacing) * spacing)) }
  Axis { spacing, starts: starts.keys().sorted() }
}

fn Axis.between(self, low: Int, high: Int) -> [i32] {
  first = @starts.partition_point(start => start + @spacing <= low)
  @starts[first..@starts.partition_point(start => start < high)]
}
