// The positions of a town's name, measured from its dot, so that towns of one size can share them.

import ./features { Town }
import ./geometry { Point, Rect }
import ./packed { Boxes, PackedBox, lanes, nowhere, pack }
import ./towns

// Position k is in lane k. The lanes from `count` on repeat the first, and `bounds` holds them all.
pub data Stencil {
  left: [i32; lanes] = [0; lanes],
  top: [i32; lanes] = [0; lanes],
  penalties: [u16; lanes] = [0; lanes],
  bounds: PackedBox = nowhere,
  width: i32,
  height: i32,
  count: u8 = 0,
}

// `kept` has a bit for each of the sixteen positions that's inside the frame.
data Key { radius: i32, width: i32, height: i32, kept: u16 }

pub type Stencils { pub list: List<Stencil> = [], indexes: Map<Key, u32> = Map() }

pub fn Stencils.new() -> Stencils { Stencils {} }

// Returns where in `list` to find the positions of a town's name that are inside the frame.
pub fn Stencils.index_for(edit self, town: Town, width: Int, height: Int, frame: Rect?) -> u32 {
  key = Key { radius: i32(town.radius), width: i32(width), height: i32(height), kept: 0xffff }
  whole = @intern(key)
  page = frame else return whole
  stencil = @list[whole]
  if page.contains(stencil.bounds.rect().moved(town.center)) { return whole }

  var kept: u16 = 0
  for k in 0..lanes {
    if page.contains(stencil.box(k).moved(town.center)) { kept |= u16(1) << k }
  }

  @intern(Key { ..key, kept: if page.reaches(town.center) { kept } else { 0 } })
}

fn Stencils.intern(edit self, key: Key) -> u32 {
  index = @indexes.get_or_insert(key, u32(@list.size))
  if index == @list.size { @list.push(cut(key)) }
  index
}

fn cut(key: Key) -> Stencil {
  town = Town { center: Point { x: 0, y: 0 }, radius: key.radius }
  var stencil = Stencil { width: key.width, height: key.height }
  for k, (box, penalty) in towns.spots(town, key.width, key.height) {
    if (key.kept >> k) & 1 == 0 { continue }
    if stencil.count == 0 {
      (stencil.left, stencil.top) = ([i32(box.left); lanes], [i32(box.top); lanes])
    }

    stencil.left[stencil.count] = i32(box.left)
    stencil.top[stencil.count] = i32(box.top)
    stencil.penalties[stencil.count] = u16(penalty)
    stencil.bounds = stencil.bounds.union(pack(box))
    stencil.count += 1
  }

  stencil
}

pub inline fn Stencil.box(self, position: Size) -> Rect {
  (left, top) = (Int(@left[position]), Int(@top[position]))
  Rect { left, top, right: left + @width, bottom: top + @height }
}

// Returns the positions around a dot at `x` and `y`. The limits on features keep them from
// wrapping.
pub inline fn Stencil.boxes_at(self, x: i32, y: i32) -> Boxes {
  var boxes = Boxes {}
  for k in 0..lanes {
    boxes.left[k] = @left[k] +% x
    boxes.top[k] = @top[k] +% y
    boxes.right[k] = boxes.left[k] +% @width
    boxes.bottom[k] = boxes.top[k] +% @height
  }

  boxes
}
