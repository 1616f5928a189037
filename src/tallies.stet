// Measures how sixteen boxes overlap another, all at once.

import ./links { Link }
import ./packed { Boxes, Lane, PackedBox, lanes }
import ./scores { Scene, box_count, shared_area, stake_in }

// Totals for each lane, as in an `Overlap`.
pub data Tally { areas: [i32; lanes] = [0; lanes], stakes: [i32; lanes] = [0; lanes] }

// A lane has gained just this much since `before`, unless the totals are too large for it.
pub spec fn Tally.has_gained(self, before: Tally, lane: Lane, area: Int, stakes: Int) -> Bool {
  is_sum(@areas[lane], before.areas[lane], area)
    and is_sum(@stakes[lane], before.stakes[lane], stakes)
}

spec fn is_sum(total: Int, before: Int, gain: Int) -> Bool {
  before < 0 or before + gain >= 1 << 31 or total == before + gain
}

// The wrapping operators spare each lane a guard. A product is only used where the boxes overlap,
// and `Neighbors.find` has checked that the totals then fit.
pub inline fn Tally.add(edit self, boxes: Boxes, other: PackedBox, stake: u16) {
  claim every k in 0..lanes {
    @has_gained(old self, k, shared_area(boxes.get(k), other), stake_in(boxes.get(k), other, stake))
  }

  for k in 0..lanes {
    (left, right) = (max(boxes.left[k], other.left), min(boxes.right[k], other.right))
    (top, bottom) = (max(boxes.top[k], other.top), min(boxes.bottom[k], other.bottom))
    overlaps = (left < right) & (top < bottom)
    @areas[k] = if overlaps { @areas[k] +% (right -% left) *% (bottom -% top) } else { @areas[k] }
    @stakes[k] = if overlaps { @stakes[k] +% i32(stake) } else { @stakes[k] }
  }
}

// Measures sixteen boxes of a name of this worth against every box of the neighbors in a row.
pub inline fn Tally.of_row(scene: Scene, boxes: Boxes, worth: u16, row: Size) -> Tally {
  claim if scene.shows_row(row) {
    result.has_links(Tally {}, scene, boxes, worth, scene.neighbors.row(row))
  }

  var tally = Tally {}
  tally.add_towns(scene, boxes, worth, scene.neighbors.towns(row))
  tally.add_rivers(scene, boxes, worth, scene.neighbors.rivers(row))
  tally
}

pub inline fn Tally.add_towns(edit self, scene: Scene, boxes: Boxes, worth: u16, links: [Link]) {
  claim if scene.shows(links, false) { @has_links(old self, scene, boxes, worth, links) }

  for done, link in links {
    invariant if scene.shows(links, false) {
      @has_links(old self, scene, boxes, worth, links[..done])
    }

    town = scene.slots[link.slot(scene.parity)]
    @add(boxes, town.box, min(worth, town.worth))
  }
}

pub inline fn Tally.add_rivers(edit self, scene: Scene, boxes: Boxes, worth: u16, links: [Link]) {
  claim if scene.shows(links, true) { @has_links(old self, scene, boxes, worth, links) }

  for done, link in links {
    invariant if scene.shows(links, true) {
      @has_links(old self, scene, boxes, worth, links[..done])
    }

    @add_river(scene, boxes, worth, link)
  }
}

inline fn Tally.add_river(edit self, scene: Scene, boxes: Boxes, worth: u16, link: Link) {
  spec is_shown = scene.slot(link).shows(scene.roster, link.exact_neighbor(), true)
  claim if is_shown {
    @has_pieces(old self, scene, boxes, worth, link, box_count(scene.roster, link.exact_neighbor()))
  }

  river = scene.slots[link.slot(scene.parity)]
  if boxes.overlapping(river.box) == 0 { return }
  spines = scene.roster.rivers[scene.roster.names[link.neighbor()].shape_index]
  for piece in 0..spines.pieces {
    invariant if is_shown { @has_pieces(old self, scene, boxes, worth, link, piece) }

    @add(boxes, spines.box(river.choice, piece), min(worth, river.worth))
  }
}

spec fn Tally.has_links(
  self,
  before: Tally,
  scene: Scene,
  boxes: Boxes,
  worth: u16,
  links: [Link],
) -> Bool {
  every k in 0..lanes {
    box = boxes.get(k)
    @has_gained(before, k, scene.area(box, links), scene.stakes(box, worth, links))
  }
}

spec fn Tally.has_pieces(
  self,
  before: Tally,
  scene: Scene,
  boxes: Boxes,
  worth: u16,
  link: Link,
  pieces: Int,
) -> Bool {
  every k in 0..lanes {
    area = scene.area_with(boxes.get(k), link, pieces)
    @has_gained(before, k, area, scene.stakes_with(boxes.get(k), worth, link, pieces))
  }
}

// Takes away a part of the totals.
pub inline fn Tally.subtract(edit self, part: Tally) {
  for k in 0..lanes {
    (@areas[k], @stakes[k]) = (@areas[k] -% part.areas[k], @stakes[k] -% part.stakes[k])
  }
}
