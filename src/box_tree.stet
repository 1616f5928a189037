// Finds which of a fixed set of boxes overlap a given one. Unlike the grid, it copes with boxes of
// any size, such as that around a river that crosses the map in one straight line.

import ./geometry { Point, Rect }

// A complete binary tree, in which node n has children 2n and 2n + 1, and its box holds theirs. The
// second half of `nodes` is the leaves, and `order` has each leaf's index in the original list.
pub type BoxTree { nodes: List<Rect?>, order: List<Size> }

pub fn BoxTree.new(boxes: [Rect]) -> BoxTree {
  keys = boxes.map(box => Point { x: box.left, y: box.top }.z_order())
  var order = List.filled_by(boxes.size, index => Size(index))
  order.sort_by_int(index => keys[index])

  var leaves = 1
  while leaves < boxes.size { leaves *= 2 }

  var nodes = List<Rect?>.filled(2 * leaves, none)
  for leaf, index in order { nodes[leaves + leaf] = boxes[index] }
  for node in reverse 1..leaves {
    first = nodes[2 * node] else continue
    nodes[node] = if nodes[2 * node + 1] is some(second) { first.union(second) } else { first }
  }

  BoxTree { nodes, order }
}

// Returns whether a box that overlaps `area` passes a test, which is given its index.
pub fn BoxTree.any_in(self, area: Rect, passes: fn(Size) -> Bool) -> Bool {
  leaves = @nodes.size / 2
  var node = 1
  loop {
    if @nodes[node] is some(bounds) and bounds.overlaps(area) {
      if node < leaves {
        node *= 2
        continue
      }

      if passes(@order[node - leaves]) { return true }
    }

    // Climb past the nodes that are second children, and go on to the next sibling.
    node = (node + 1) >> u64(node + 1).trailing_zeros()
    if node == 1 { return false }
  }
}
