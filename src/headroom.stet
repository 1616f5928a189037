// Makes sure that no score can outgrow its lane, wherever the names are put.

import parallel
import ./links { Link }
import ./neighbors { Neighbors }
import ./roster { Name, Roster, Shift }
import ./scores { Scene, area_of, box_count, box_of, worth_of }

// No score that's measured against a row can reach this, so a lane has bits to spare.
pub const score_limit = 1 << 25

// Each position of a name has this many boxes, and none of them has more than this area.
data Bulk { area: Int where 0 <= it <= 1 << 31, boxes: u8 where it <= 16 }

// Returns whether every row would fit, even if all its boxes overlapped as much as they can.
pub fn has_headroom(roster: Roster, neighbors: Neighbors) -> Bool {
  claim if result { every_row_fits(roster, neighbors) }

  bulks = List.filled_by(roster.names.size, name => bulk(roster, name))
  parallel.filled_by(bulks.size, name => rows_fit(roster, neighbors, bulks, name)).all(fits => fits)
}

pub spec fn every_row_fits(roster: Roster, neighbors: Neighbors) -> Bool {
  every name in 0..roster.names.size { name_fits(roster, neighbors, name) }
}

spec fn name_fits(roster: Roster, neighbors: Neighbors, name: Int) -> Bool {
  0 <= name < min(roster.names.size, neighbors.first_row.size)
    and every position in 0..row_count(roster.names[name]) {
      fits(roster, name, neighbors.row(neighbors.first_row[name] + position), neighbors.area_shift)
    }
}

pub inline fn row_count(name: Name) -> Size {
  if name.is_river { name.count } else { 1 }
}

spec fn fits(roster: Roster, name: Int, links: [Link], area_shift: Shift) -> Bool {
  area = box_count(roster, name) * most_area(roster, name, links)
  stakes = box_count(roster, name) * worth_of(roster, name) * boxes_in(roster, links)
  area < 1 << 31 and (area >> area_shift) + stakes + u16.max_value() < score_limit
}

// An area of 2^31 stands for any that's larger.
spec fn largest_box(roster: Roster, name: Int) -> Int {
  claim 0 <= result <= 1 << 31

  entry = roster.names.get(name) else return 0
  if entry.is_river {
    return min(roster.rivers[entry.shape_index].largest_area, 1 << 31)
  }

  min(roster.stencils[entry.shape_index].width * roster.stencils[entry.shape_index].height, 1 << 31)
}

spec fn most_area(roster: Roster, name: Int, links: [Link]) -> Int {
  claim result >= 0

  links.sum(
    link => box_count(roster, link.exact_neighbor())
      * min(largest_box(roster, name), largest_box(roster, link.exact_neighbor()))
  )
}

spec fn boxes_in(roster: Roster, links: [Link]) -> Int {
  claim result >= 0

  links.sum(link => box_count(roster, link.exact_neighbor()))
}

inline fn bulk(roster: Roster, name: Size) -> Bulk {
  claim result.area == largest_box(roster, name) and result.boxes == box_count(roster, name)

  entry = roster.names[name]
  if entry.is_river {
    spines = roster.rivers[entry.shape_index]
    return Bulk { area: min(spines.largest_area, 1 << 31), boxes: u8(spines.pieces) }
  }

  stencil = roster.stencils[entry.shape_index]
  Bulk { area: min(Int(stencil.width) * stencil.height, 1 << 31), boxes: 1 }
}

fn rows_fit(roster: Roster, neighbors: Neighbors, bulks: [Bulk], name: Size) -> Bool {
  proved require every other, each in bulks {
    each.area == largest_box(roster, other) and each.boxes == box_count(roster, other)
  }

  claim if result { name_fits(roster, neighbors, name) }

  (entry, own, first) = (roster.names[name], bulks[name], Int(neighbors.first_row[name]))
  for position in 0..row_count(entry) {
    invariant every earlier in 0..position {
      fits(roster, name, neighbors.row(first + earlier), neighbors.area_shift)
    }

    links = neighbors.in_row(first + position)
    var area = 0, boxes = 0
    for done, link in links {
      invariant area == most_area(roster, name, links[..done])
        and boxes == boxes_in(roster, links[..done])

      other = bulks[link.neighbor()]
      area += other.boxes * min(own.area, other.area)
      boxes += other.boxes
    }

    // A penalty can be any u16.
    area *= own.boxes
    stakes = Int(own.boxes) * entry.worth * boxes
    if area >= 1 << 31 or (area >> neighbors.area_shift) + stakes + u16.max_value() >= score_limit {
      return false
    }
  }

  true
}

// Wherever its neighbors are, a position's area fits a lane, and its score fits a key.
pub proof fn score_is_bounded(scene: Scene, name: Size, position: Size, penalty: u16) {
  spec roster = scene.roster

  require every_row_fits(roster, scene.neighbors)
  require name < roster.names.size, position < roster.names[name].count

  claim scene.total_area(name, position, box_count(roster, name)) < 1 << 31
  claim scene.score(name, position, penalty) < score_limit

  prove name_fits(roster, scene.neighbors, name)
  boxes_are_bounded(scene, name, position, box_count(roster, name))
}

proof fn boxes_are_bounded(scene: Scene, name: Size, position: Size, pieces: Int) {
  spec roster = scene.roster
  spec links = scene.neighbors.row(scene.row_of(name, position))

  require pieces >= 0, most_area(roster, name, links) < 1 << 31

  claim scene.total_area(name, position, pieces) <= pieces * most_area(roster, name, links)
  claim scene.total_stakes(name, position, pieces)
    <= pieces * worth_of(roster, name) * boxes_in(roster, links)

  if pieces > 0 {
    boxes_are_bounded(scene, name, position, pieces - 1)
    box_is_bounded(scene, name, position, pieces - 1, links)
  }
}

proof fn box_is_bounded(scene: Scene, name: Int, position: Int, piece: Int, links: [Link]) {
  spec roster = scene.roster
  spec box = box_of(roster, name, position, piece)
  spec worth = worth_of(roster, name)
  claim min(scene.area(box, links), 1 << 31) <= most_area(roster, name, links)
  claim scene.stakes(box, worth, links) <= worth * boxes_in(roster, links)

  if links.last() is some(link) {
    box_is_bounded(scene, name, position, piece, links[..links.size - 1])
    pair_is_bounded(scene, name, position, piece, link, box_count(roster, link.exact_neighbor()))
  }
}

proof fn pair_is_bounded(
  scene: Scene,
  name: Int,
  position: Int,
  piece: Int,
  link: Link,
  pieces: Int,
) {
  spec roster = scene.roster
  spec box = box_of(roster, name, position, piece)
  spec most = min(largest_box(roster, name), largest_box(roster, link.exact_neighbor()))

  require pieces >= 0

  claim min(scene.area_with(box, link, pieces), 1 << 31) <= pieces * most
  claim scene.stakes_with(box, worth_of(roster, name), link, pieces)
    <= pieces * worth_of(roster, name)

  if pieces > 0 {
    pair_is_bounded(scene, name, position, piece, link, pieces - 1)
    no_box_is_larger(roster, name, position, piece)
  }
}

proof fn no_box_is_larger(roster: Roster, name: Int, choice: Int, piece: Int) {
  claim min(area_of(box_of(roster, name, choice, piece)), 1 << 31) <= largest_box(roster, name)
}
