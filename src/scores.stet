// What a score is, in exact arithmetic and one box at a time. The claims about the vector code are
// in these words, and none of this is ever run.

import ./packed { PackedBox, nowhere }
import ./roster { Roster }
import ./slots { Slot }

pub spec fn shared_area(a: PackedBox, b: PackedBox) -> Int {
  claim 0 <= result <= min(area_of(a), area_of(b))

  width = min(a.right, b.right) - max(a.left, b.left)
  height = min(a.bottom, b.bottom) - max(a.top, b.top)
  if width > 0 and height > 0 { width * height } else { 0 }
}

pub spec fn area_of(box: PackedBox) -> Int {
  max(box.right - box.left, 0) * max(box.bottom - box.top, 0)
}

pub spec fn stake_in(a: PackedBox, b: PackedBox, stake: Int) -> Int {
  if shared_area(a, b) > 0 { stake } else { 0 }
}

// A town's name has one box, and a river's has one for each piece of its spine.
pub spec fn box_count(roster: Roster, name: Int) -> Int {
  claim 0 <= result <= 16

  entry = roster.names.get(name) else return 0
  if entry.is_river { roster.rivers[entry.shape].pieces } else { 1 }
}

// This is `nowhere` if the name has no such box, as when it's left off.
pub spec fn box_of(roster: Roster, name: Int, choice: Int, piece: Int) -> PackedBox {
  entry = roster.names.get(name) else return nowhere
  if not (0 <= choice < entry.count and 0 <= piece < box_count(roster, name)) { return nowhere }
  if entry.is_river { return roster.rivers[entry.shape].exact_box(choice, piece) }
  stencil = roster.stencils[entry.shape]
  (left, top) = (entry.x + stencil.left[choice], entry.y + stencil.top[choice])
  PackedBox { left, top, right: left + stencil.width, bottom: top + stencil.height }
}

pub spec fn worth_of(roster: Roster, name: Int) -> Int {
  claim 0 <= result < 1 << 16

  entry = roster.names.get(name) else return 0
  entry.worth
}

// The choices that a visit sees, in a sweep of this parity.
pub spec data Scene { slots: List<Slot>, parity: u32 }

pub spec fn Scene.slot(self, link: u32) -> Slot { @slots.get(link ^ @parity) else Slot {} }

// Returns the area that a box shares with the first `pieces` boxes of a name.
pub spec fn area_with(box: PackedBox, roster: Roster, name: Int, choice: Int, pieces: Int) -> Int {
  claim result >= 0

  range_list(0, pieces).sum(piece => shared_area(box, box_of(roster, name, choice, piece)))
}

pub spec fn stakes_with(
  box: PackedBox,
  stake: Int,
  roster: Roster,
  name: Int,
  choice: Int,
  pieces: Int,
) -> Int {
  claim if stake >= 0 { result >= 0 }

  range_list(0, pieces).sum(piece => stake_in(box, box_of(roster, name, choice, piece), stake))
}

// Returns the area that a box shares with the names that some links lead to.
pub spec fn Scene.area(self, box: PackedBox, roster: Roster, links: [u32]) -> Int {
  claim result >= 0

  links.sum(
    link => area_with(box, roster, link / 2, @slot(link).choice, box_count(roster, link / 2))
  )
}

// Each pair of boxes that overlap has the lesser of their names' worths at stake.
pub spec fn Scene.stakes(self, box: PackedBox, worth: u16, roster: Roster, links: [u32]) -> Int {
  claim result >= 0

  links.sum(link => {
    stake = min(worth, worth_of(roster, link / 2))
    stakes_with(box, stake, roster, link / 2, @slot(link).choice, box_count(roster, link / 2))
  })
}
