// Finds which of a fixed set of boxes overlap a given one. Unlike the grid, it copes with boxes of
// any size, such as that around a river that crosses the map in one straight line.

import sorted/numbers
import ./geometry { Point }
import ./packed { Boxes, PackedBox, each_bit, first_bits, lanes, nowhere }

// A node has the boxes of up to sixteen children, which are numbered from `first_child[node]`. The
// root is node 0, and the other nodes follow level by level. The numbers after the last node are
// the leaves, and `order` has each leaf's index in the original list.
pub type BoxTree { nodes: List<Boxes>, first_child: List<u32>, order: List<u32> }

// Searches a tree for one area after another. Areas that are close together make a *group*, which
// searches the tree once for a shortlist, and then each only has to look through that.
//
// `shortlist` has the boxes of `queue[first..end]`, and `hits` is the latest area's answer.
type Finder {
  queue: List<u32>,
  first: Size = 0,
  end: Size = 0,
  shortlist: List<Boxes> = [],
  hits: List<u32> = [],
}

const largest_group = 32

// The boxes may include `nowhere`.
pub inline fn BoxTree.new(count: Size, box_of: fn(Size) -> PackedBox) -> BoxTree {
  var level_sizes: List<Size> = [max(count.ceil_div(lanes), 1)]
  while level_sizes[0] > 1 { level_sizes.insert(0, level_sizes[0].ceil_div(lanes)) }

  var first_child = List<u32>()
  for size in level_sizes {
    next_level = first_child.size + size
    for node in 0..size { first_child.push(u32(next_level + node * lanes)) }
  }

  order = in_z_order(count, box_of)
  var nodes = List.filled(first_child.size, Boxes {})
  var level = nodes.size - level_sizes[level_sizes.size - 1]
  for leaf, index in order { nodes[level + leaf / lanes].set(leaf % lanes, box_of(index)) }
  for depth in reverse 1..level_sizes.size {
    parents = level - level_sizes[depth - 1]
    for child in 0..level_sizes[depth] {
      bounds = nodes[level + child].bounds()
      nodes[parents + child / lanes].set(child % lanes, bounds)
    }

    level = parents
  }

  BoxTree { nodes, first_child, order }
}

// Each sort key has as much of a corner's place in the z order as leaves room for the box's index.
inline fn in_z_order(count: Size, box_of: fn(Size) -> PackedBox) -> List<u32> {
  var keys = List.filled(count, u64(0)), differing: u64 = 0
  for index in 0..count {
    box = box_of(index)
    if box.left > box.right { continue }
    keys[index] = u64(Point { x: box.left, y: box.top }.z_order())
    differing |= keys[index] ^ keys[0]
  }

  index_bits = count.bit_width()
  spare_bits = min(differing.leading_zeros(), index_bits)
  for index, edit key in keys {
    key = ((key >> (index_bits - spare_bits)) <<% index_bits) | u64(index)
  }

  numbers.sort_u64s(edit keys)
  keys.map(key => u32(key & first_bits(index_bits)))
}

// Calls `visit` with each area's index, and the indexes of the boxes that overlap it, in rising
// order. Those are none if its group reaches more than about `most_boxes`. `box_of` must be as it
// was for `BoxTree.new`.
pub inline fn BoxTree.search<E>(
  self,
  box_of: fn(Size) -> PackedBox,
  areas: [PackedBox],
  most_boxes: Int,
  visit: fn(Size, [u32]?) fails E,
) fails E {
  var finder = Finder { queue: List.filled(16 * lanes, 0) }, group_end = 0, is_listed = false
  for index, area in areas {
    if index == group_end {
      (size, bounds) = next_group(areas[index..])
      group_end += size
      is_listed = finder.descend(self, bounds, most_boxes)
      finder.shortlist.clear()
      finder.shortlist.grow_to((finder.end - finder.first).ceil_div(lanes), Boxes {})
      for i, found in finder.queue[finder.first..finder.end] {
        finder.shortlist[i / lanes].set(i % lanes, box_of(found))
      }
    }

    count = finder.sift(area)
    visit(index, if is_listed { finder.hits[..count] } else { none })
  }
}

// As `search`, but passes over each area that it finds to be clear of all the boxes.
pub inline fn BoxTree.search_occupied(
  self,
  box_of: fn(Size) -> PackedBox,
  areas: [PackedBox],
  most_boxes: Int,
  visit: fn(Size, [u32]?),
) {
  @search(box_of, areas, most_boxes, (index, nearby) => {
    if nearby is some(found) and found.is_empty() { return }
    visit(index, nearby)
  })
}

// Returns whether a box that overlaps `area` passes a test, which is given its index. It stops at
// the first, so it suits an area that has too many to list.
pub fn BoxTree.any_in(self, area: PackedBox, passes: fn(Size) -> Bool) -> Bool {
  @any_among(area, _ => first_bits(lanes), passes)
}

// `children` returns a mask of those to look at.
inline fn BoxTree.any_among(
  self,
  area: PackedBox,
  children: fn(Size) -> u64,
  passes: fn(Size) -> Bool,
) -> Bool {
  var stack: List<u32> = [0]
  while stack.pop() is some(node) {
    if node < @nodes.size {
      hits = @nodes[node].overlapping(area) & children(node)
      each_bit(hits, lane => stack.push(@first_child[node] + u32(lane)))
    } else if passes(@order[node - @nodes.size]) {
      return true
    }
  }

  false
}

// Returns the indexes of the boxes that overlap one area, in no particular order.
pub fn BoxTree.all_in(self, area: PackedBox) -> List<Size> {
  var found = List<Size>()
  _ = @any_in(area, index => {
    found.push(index)
    false
  })

  found
}

// A tree whose boxes can be shown and hidden. A search passes over each node with nothing shown
// below it, so a pile of hidden boxes costs nothing.
//
// `shown` has a mask of each node's children. `parents` is by the number of a node or a leaf, and
// `leaves` has each box's number.
pub type ShownBoxes { tree: BoxTree, shown: List<u64>, parents: List<u32>, leaves: List<u32> }

// All start hidden.
pub fn ShownBoxes.new(boxes: [PackedBox]) -> ShownBoxes {
  tree = BoxTree.new(boxes.size, index => boxes[index])
  var parents = List<u32>(), leaves = List.filled(boxes.size, u32(0))
  for node, first in tree.first_child {
    // The last node of a level may not be full.
    parents.truncate(first)
    parents.grow_to(Int(first) + lanes, u32(node))
  }

  for leaf, index in tree.order { leaves[index] = u32(tree.nodes.size + leaf) }
  ShownBoxes { shown: List.filled(tree.nodes.size, 0), tree, parents, leaves }
}

pub fn ShownBoxes.show(edit self, index: Size) {
  var child = @leaves[index]
  while child != 0 {
    @shown[@parents[child]] |= u64(1) << @lane_of(child)
    child = @parents[child]
  }
}

pub fn ShownBoxes.hide(edit self, index: Size) {
  var child = @leaves[index]
  while child != 0 {
    @shown[@parents[child]] &= ~(u64(1) << @lane_of(child))
    child = @parents[child]
    if @shown[child] != 0 { return }
  }
}

inline fn ShownBoxes.lane_of(self, child: u32) -> Int { child - @tree.first_child[@parents[child]] }

// As `BoxTree.any_in`, for the boxes that are shown.
pub fn ShownBoxes.any_in(self, area: PackedBox, passes: fn(Size) -> Bool) -> Bool {
  @tree.any_among(area, node => @shown[node], passes)
}

// Returns the indexes of all that overlap one of the boxes, whether they're shown or not.
pub fn ShownBoxes.all_near(self, index: Size) -> List<Size> {
  leaf = @leaves[index]
  @tree.all_in(@tree.nodes[@parents[leaf]].get(@lane_of(leaf)))
}

// Returns how many of the first areas make a group, and the box around them. It ends where the box
// would be mostly empty.
fn next_group(areas: [PackedBox]) -> (Size, PackedBox) {
  var bounds = nowhere, covered = 0
  for size, area in areas.first_items(largest_group) {
    wider = bounds.union(area)
    covered += area.area()
    if wider.area() > 4 * covered { return (size, bounds) }
    bounds = wider
  }

  (min(areas.size, largest_group), bounds)
}

// Goes through the tree a level at a time, and leaves the leaves' indexes at the end of the queue.
// Returns false, and leaves none, if there are too many.
simd fn Finder.descend(edit self, tree: BoxTree, area: PackedBox, most_boxes: Int) -> Bool {
  (@first, @end) = (0, 0)
  @queue[0] = 0
  var next: Size = 0, end: Size = 1
  while next < end and @queue[next] < tree.nodes.size {
    if end + lanes > @queue.size { @queue.grow_by(@queue.size, 0) }
    node = @queue[next]
    first = tree.first_child[node]
    each_bit(tree.nodes[node].overlapping(area), lane => {
      @queue[end] = first + u32(lane)
      end += 1
    })

    next += 1
    if end - next > most_boxes { return false }
  }

  for edit leaf in @queue[next..end] { leaf = tree.order[leaf - tree.nodes.size] }
  numbers.sort_u32s(edit @queue[next..end])
  (@first, @end) = (next, end)
  @hits.grow_to(end - next, 0)
  true
}

// Fills the start of `hits`, and returns how many there are.
simd fn Finder.sift(edit self, area: PackedBox) -> Size {
  var count: Size = 0
  for block in 0..@shortlist.size by 4 {
    var mask: u64 = 0
    for k, boxes in @shortlist[block..].first_items(4) {
      mask |= boxes.overlapping(area) <<% (k * lanes)
    }

    each_bit(mask, bit => {
      @hits[count] = @queue[@first + block * lanes + bit]
      count += 1
    })
  }

  count
}
