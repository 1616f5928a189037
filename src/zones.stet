// Finds which of a roster's positions are clear of some boxes that never move.

import ./box_tree { BoxTree }
import ./features { label_range }
import ./geometry { Rect }
import ./packed { Boxes, PackedBox, first_bits, lanes, pack }
import ./roster { Roster }

// A zone isn't in the way of the name that owns it.
pub data Zone { box: PackedBox, owner: u32? = none }

// Returns the part of an area that a name could overlap, if it has one.
pub fn Zone.of_area(area: Rect) -> Zone? {
  if not area.overlaps(label_range) { return none }
  part = Rect {
    left: max(area.left, label_range.left),
    top: max(area.top, label_range.top),
    right: min(area.right, label_range.right),
    bottom: min(area.bottom, label_range.bottom),
  }

  Zone { box: pack(part) }
}

// How many names a core takes at a time.
const batch = 128

// Where a group of names has more zones near it than this, it's quicker to look for just one under
// each box.
const most_zones = 256

type Zones { list: [Zone], tree: BoxTree }

// Returns a mask for each name, of its positions that overlap no zone.
pub fn clear_positions(roster: Roster, list: [Zone]) -> List<u64> {
  var masks = roster.names.map(name => first_bits(name.count))
  if list.is_empty() { return masks }

  zones = Zones { list, tree: BoxTree.new(list.size, index => list[index].box) }
  masks.parallel_chunks(batch, (first, edit chunk) => {
    names = roster.names[first..first + chunk.size]
    zones.search(names.map(name => name.town_bounds(roster.stencils)), (i, nearby) => {
      town = names[i]
      if town.is_river or town.count == 0 { return }
      boxes = town.town_boxes(roster.stencils)
      chunk[i] &= ~zones.overlapping(boxes, first + i, nearby)
    })

    for i, river in names {
      if not river.is_river { continue }
      spines = roster.rivers[river.shape_index]
      zones.search(spines.bounds, (position, nearby) => {
        hits = zones.overlapping(spines.boxes(position), first + i, nearby)
        chunk[i] &= ~(u64(hits != 0) << position)
      })
    }
  })

  masks
}

inline fn Zones.search(self, areas: [PackedBox], visit: fn(Size, [u32]?)) {
  @tree.search_occupied(index => @list[index].box, areas, most_zones, visit)
}

// Returns a mask of the name's boxes that overlap a zone.
simd fn Zones.overlapping(self, boxes: Boxes, name: Size, nearby: [u32]?) -> u64 {
  var hits: u64 = 0
  if nearby is some(found) {
    for index in found {
      if @list[index].owner != u32(name) { hits |= boxes.overlapping(@list[index].box) }
    }
  } else {
    for k in 0..lanes {
      hits |= u64(@tree.any_in(boxes.get(k), index => @list[index].owner != u32(name))) << k
    }
  }

  hits
}
