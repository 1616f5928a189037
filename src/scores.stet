// What a score is, in exact arithmetic and one box at a time. The claims about the vector code are
// in these words.

import ./links { Link, Parity }
import ./neighbors { Neighbors }
import ./packed { PackedBox, nowhere }
import ./roster { Roster }
import ./slots { Slot }

// The map as a visit sees it, in a sweep of this parity.
pub data Scene { roster: read Roster, neighbors: read Neighbors, slots: [Slot], parity: Parity }

// Returns a position's score: its penalty, and the cost of its collisions with the names in its
// row.
pub spec fn Scene.score(self, name: Int, position: Int, penalty: u16) -> Int {
  pieces = box_count(@roster, name)
  penalty
    + @total_stakes(name, position, pieces)
    + (@total_area(name, position, pieces) >> @neighbors.area_shift)
}

// These two are the totals for the first `pieces` boxes of a position.
pub spec fn Scene.total_area(self, name: Int, position: Int, pieces: Int) -> Int {
  claim result >= 0

  links = @neighbors.row(@row_of(name, position))
  range_list(0, pieces).sum(piece => @area(box_of(@roster, name, position, piece), links))
}

pub spec fn Scene.total_stakes(self, name: Int, position: Int, pieces: Int) -> Int {
  claim result >= 0

  (worth, links) = (worth_of(@roster, name), @neighbors.row(@row_of(name, position)))
  range_list(0, pieces).sum(piece => @stakes(box_of(@roster, name, position, piece), worth, links))
}

pub spec fn Scene.row_of(self, name: Int, position: Int) -> Int {
  entry = @roster.names.get(name) else return -1
  (@neighbors.first_row.get(name) else 0) + if entry.is_river { position } else { 0 }
}

// Returns the area that a box shares with the names that some links lead to.
pub spec fn Scene.area(self, box: PackedBox, links: [Link]) -> Int {
  claim result >= 0

  links.sum(link => @area_with(box, link, box_count(@roster, link.exact_neighbor())))
}

// Each pair of boxes that overlap has the lesser of their names' worths at stake.
pub spec fn Scene.stakes(self, box: PackedBox, worth: u16, links: [Link]) -> Int {
  claim result >= 0

  links.sum(link => @stakes_with(box, worth, link, box_count(@roster, link.exact_neighbor())))
}

// These two are for the first `pieces` boxes of one neighbor.
pub spec fn Scene.area_with(self, box: PackedBox, link: Link, pieces: Int) -> Int {
  claim result >= 0

  range_list(0, pieces).sum(piece => shared_area(box, @box(link, piece)))
}

pub spec fn Scene.stakes_with(self, box: PackedBox, worth: u16, link: Link, pieces: Int) -> Int {
  claim result >= 0

  stake = min(worth, worth_of(@roster, link.exact_neighbor()))
  range_list(0, pieces).sum(piece => stake_in(box, @box(link, piece), stake))
}

spec fn Scene.box(self, link: Link, piece: Int) -> PackedBox {
  box_of(@roster, link.exact_neighbor(), @slot(link).choice, piece)
}

pub spec fn Scene.slot(self, link: Link) -> Slot {
  @slots.get(link.exact_slot(@parity)) else Slot {}
}

// The links all lead to towns, or all to rivers, and their slots are up to date.
pub spec fn Scene.shows(self, links: [Link], is_river: Bool) -> Bool {
  every link in links { @slot(link).shows(@roster, link.exact_neighbor(), is_river) }
}

pub spec fn Scene.shows_row(self, row: Int) -> Bool {
  @shows(@neighbors.towns_of(row), false) and @shows(@neighbors.rivers_of(row), true)
}

pub spec fn shared_area(a: PackedBox, b: PackedBox) -> Int {
  claim 0 <= result <= min(area_of(a), area_of(b))

  width = min(a.right, b.right) - max(a.left, b.left)
  height = min(a.bottom, b.bottom) - max(a.top, b.top)
  if width > 0 and height > 0 { width * height } else { 0 }
}

pub spec fn area_of(box: PackedBox) -> Int {
  max(box.right - box.left, 0) * max(box.bottom - box.top, 0)
}

pub spec fn stake_in(a: PackedBox, b: PackedBox, stake: Int) -> Int {
  if shared_area(a, b) > 0 { stake } else { 0 }
}

// A town's name has one box, and a river's has one for each piece of its spine.
pub spec fn box_count(roster: Roster, name: Int) -> Int {
  claim 0 <= result <= 16

  entry = roster.names.get(name) else return 0
  if entry.is_river { roster.rivers[entry.shape_index].pieces } else { 1 }
}

// This is `nowhere` if the name has no such box, as when it's left off.
pub spec fn box_of(roster: Roster, name: Int, choice: Int, piece: Int) -> PackedBox {
  entry = roster.names.get(name) else return nowhere
  if not (0 <= choice < entry.count and 0 <= piece < box_count(roster, name)) { return nowhere }
  if entry.is_river {
    return roster.rivers[entry.shape_index].exact_box(choice, piece)
  }

  stencil = roster.stencils[entry.shape_index]
  (left, top) = (entry.x + stencil.left[choice], entry.y + stencil.top[choice])
  PackedBox { left, top, right: left + stencil.width, bottom: top + stencil.height }
}

pub spec fn worth_of(roster: Roster, name: Int) -> u16 {
  entry = roster.names.get(name) else return 0
  entry.worth
}

// A position's totals grow a box at a time, up to those that its score has.
pub proof fn totals_grow(scene: Scene, name: Size, position: Int, piece: Size) {
  spec box = box_of(scene.roster, name, position, piece)
  spec links = scene.neighbors.row(scene.row_of(name, position))
  spec pieces = box_count(scene.roster, name)

  require piece < pieces

  claim scene.total_area(name, position, piece) + scene.area(box, links)
    == scene.total_area(name, position, piece + 1)
    <= scene.total_area(name, position, pieces)
  claim scene.total_stakes(name, position, piece)
      + scene.stakes(box, worth_of(scene.roster, name), links)
    == scene.total_stakes(name, position, piece + 1)
    <= scene.total_stakes(name, position, pieces)
}

pub proof fn nowhere_meets_nothing(scene: Scene, worth: u16, links: [Link]) {
  claim scene.area(nowhere, links) == 0 and scene.stakes(nowhere, worth, links) == 0
}
