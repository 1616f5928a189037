// The positions of a town's name, measured from its dot, so that towns of one size can share them.

import masks
import ./features { Coordinate, Radius, Side, Town, max_size }
import ./geometry { Point, Rect }
import ./packed { Boxes, Lane, PackedBox, each_bit, gather, lanes, nowhere, pack }
import ./rules { is_beside, is_inside, is_on_the_map }
import ./towns { Spot }

type Offset = i32 where -3 * max_size <= it <= 3 * max_size
type PackedSide = i32 where 1 <= it <= max_size

// Position k is in lane k. The lanes from `count` on repeat the first, and `bounds` holds them all.
pub data Stencil {
  left: [Offset; lanes] = [0; lanes],
  top: [Offset; lanes] = [0; lanes],
  penalties: [u16; lanes] = [0; lanes],
  bounds: PackedBox = nowhere,
  width: PackedSide,
  height: PackedSide,
  count: u8 where it <= lanes = 0,
}

// `kept` has a bit for each of the sixteen positions that's inside the frame.
data Key { radius: Radius, width: Side, height: Side, kept: u16 }

pub type Stencils { pub readonly list: List<Stencil> = [], indexes: Map<Key, u32> = Map() }
  claim every key, index in @indexes { index < @list.size and @list[index].is_cut_for(key) }

pub fn Stencils.new() -> Stencils { Stencils {} }

pub fn Stencils.into_list(take self) -> List<Stencil> { take @list }

// Returns where in `list` to find the positions of a town's name that are inside the frame.
pub fn Stencils.index_for(edit self, town: Town, width: Side, height: Side, frame: Rect?) -> u32 {
  proved require is_on_the_map(town.center)
  claim (old @list).is_prefix_of(@list)
  claim result < @list.size and @list[result].suits(town, width, height, frame)

  key = Key { radius: town.radius, width, height, kept: 0xffff }
  whole = @intern(key)
  page = frame else return whole
  stencil = @list[whole]
  if page.contains(stencil.bounds.rect().moved(town.center)) { return whole }

  kept = masks.bitmask_x16(k => page.contains(key.box(k).moved(town.center)))
  @intern(Key { ..key, kept: if page.reaches(town.center) { kept } else { 0 } })
}

// Each position is beside the town and inside the frame.
pub spec fn Stencil.suits(self, town: Town, width: Int, height: Int, frame: Rect?) -> Bool {
  is_on_the_map(town.center) and @count <= lanes and every position in 0..@count {
    box = @box(position).moved(town.center)
    is_beside(box, town, width, height) and is_inside(box, frame)
  }
}

fn Key.box(self, spot: Lane) -> Rect { Spot.all[spot].box(@radius, @width, @height) }

fn Stencils.intern(edit self, key: Key) -> u32 {
  claim (old @list).is_prefix_of(@list)
  claim result < @list.size and @list[result].is_cut_for(key)

  index = @indexes.get_or_insert(key, u32(@list.size))
  if index == @list.size { @list.push(cut(key)) }
  index
}

// Each position is one of the spots that the key keeps.
spec fn Stencil.is_cut_for(self, key: Key) -> Bool {
  @count <= lanes and every position in 0..@count {
    @bounds.rect().contains(@box(position))
      and any k in 0..lanes { has_bit(key.kept, k) and @box(position) == key.box(k) }
  }
}

fn cut(key: Key) -> Stencil {
  claim result.is_cut_for(key)

  var stencil = Stencil { width: i32(key.width), height: i32(key.height) }
  for k in 0..lanes {
    if (key.kept >> k) & 1 == 0 { continue }
    box = key.box(k)
    (left, top) = (Offset(box.left), Offset(box.top))
    if stencil.count == 0 { (stencil.left, stencil.top) = ([left; lanes], [top; lanes]) }

    stencil.left[stencil.count] = left
    stencil.top[stencil.count] = top
    stencil.penalties[stencil.count] = u16(Spot.all[k].penalty)
    stencil.bounds = stencil.bounds.union(pack(box))
    stencil.count += 1
  }

  stencil
}

// Returns just the positions in a mask.
pub fn Stencil.narrowed(self, positions: u64) -> Stencil {
  var bounds = nowhere
  each_bit(positions, position => { bounds = bounds.union(pack(@box(position))) })
  Stencil {
    ..self,
    left: gather(@left, positions),
    top: gather(@top, positions),
    penalties: gather(@penalties, positions),
    bounds,
    count: u8(positions.count_ones()),
  }
}

pub inline fn Stencil.box(self, position: Lane) -> Rect {
  (left, top) = (Int(@left[position]), Int(@top[position]))
  Rect { left, top, right: left + @width, bottom: top + @height }
}

// Returns the positions around a dot at `x` and `y`.
pub inline fn Stencil.boxes_at(self, x: Coordinate, y: Coordinate) -> Boxes {
  var boxes = Boxes {}
  for k in 0..lanes {
    boxes.left[k] = @left[k] + x
    boxes.top[k] = @top[k] + y
    boxes.right[k] = boxes.left[k] + @width
    boxes.bottom[k] = boxes.top[k] + @height
  }

  boxes
}
