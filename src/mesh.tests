// The boxes are 50 by 12, on a diagonal, and the giants cover them all.
fn mesh_with(giants: Size) -> Mesh {
  boxes = List.filled_by(1000, i => Rect {
    left: 100 * i,
    top: 36 * i,
    right: 100 * i + 50,
    bottom: 36 * i + 12,
  }) + List.filled(giants, giant)

  Mesh.new([Footprint { name: 0, worth: 1, boxes }])
}

const giant = Rect { left: 0, top: 0, right: 1_000_000, bottom: 1_000_000 }

test "a giant has only the columns and rows where a box starts" {
  mesh = mesh_with(giants: 0)
  expect mesh.columns_of(giant) == List.filled_by(1000, i => i32(100 * i))
  expect mesh.rows_of(giant) == List.filled_by(1000, i => i32(36 * i))
}

// Each halving has about four times the cells of the last.
test "giants leave the cells as small as the limit on their number allows" {
  giants = each(1, 10, 100)
  mesh = mesh_with(giants)
  cells = 1000 + giants * mesh.columns_of(giant).size * mesh.rows_of(giant).size
  limit = most_cells_per_box * (1000 + giants)
  expect limit / 4 < cells <= limit
}
