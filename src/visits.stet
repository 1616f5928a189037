// One name's eight trials, scored against its listed neighbors. This is the hot loop.
//
// A name has two slots, `slots[2 * name + parity]`, one for the even sweeps and one for the odd. A
// visit reads this sweep's slots of the names before it, and the last sweep's of the rest, which is
// `slots[link ^ parity]` in both cases. So it can be done again, even after later names have moved.

import ./dice { Roll, choice_bits }
import ./neighbors { Neighbors }
import ./packed { Boxes, PackedBox, lanes }
import ./roster { Roster }
import ./slots { Slot, town_slot }

pub type Parity = Int where 0 <= it <= 1

// What every visit reads, and none changes.
pub data Setting {
  roster: read Roster,
  neighbors: read Neighbors,
  area_shift: Int where 0 <= it < 32,
}

pub fn Setting.new(roster: Roster, neighbors: Neighbors) -> Setting {
  // An area has at most 31 bits here, so a longer shift would leave the same nothing.
  Setting { roster, neighbors, area_shift: min(roster.area_shift(), 31) }
}

// A *key* has a choice's score in its high bits and the choice in its low ones, as a die does.
// These are a town's, by choice.
pub type Keys = [i32; 2 * lanes]

const choice_mask = (1 << choice_bits) - 1

// Totals for each lane, as in an `Overlap`.
data Tally { areas: [i32; lanes] = [0; lanes], stakes: [i32; lanes] = [0; lanes] }

// The wrapping operators here and below spare each lane a guard. A product is only used where the
// boxes overlap, and `Neighbors.find` has checked that the totals and the keys then fit.
inline fn Tally.add(edit self, boxes: Boxes, other: PackedBox, stake: i32) {
  for k in 0..lanes {
    (left, right) = (max(boxes.left[k], other.left), min(boxes.right[k], other.right))
    (top, bottom) = (max(boxes.top[k], other.top), min(boxes.bottom[k], other.bottom))
    overlaps = (left < right) & (top < bottom)
    @areas[k] = if overlaps { @areas[k] +% (right -% left) *% (bottom -% top) } else { @areas[k] }
    @stakes[k] = if overlaps { @stakes[k] +% stake } else { @stakes[k] }
  }
}

// Measures sixteen boxes at once against every box of the neighbors in a row.
inline fn Setting.measure(
  self,
  boxes: Boxes,
  worth: u16,
  row: Size,
  slots: [Slot],
  parity: Parity,
) -> Tally {
  var tally = Tally {}
  for link in @neighbors.towns(row) {
    town = slots[link ^ u32(parity)]
    tally.add(boxes, town.box, min(worth, town.worth))
  }

  for link in @neighbors.rivers(row) {
    river = slots[link ^ u32(parity)]
    river.each_piece_near(
      boxes,
      @roster,
      link / 2,
      box => tally.add(boxes, box, min(worth, river.worth)),
    )
  }

  tally
}

// Scores every choice of a town's name. That takes no longer than scoring one would.
pub inline fn Setting.score_town(self, name: Size, slots: [Slot], parity: Parity, edit keys: Keys) {
  town = @roster.names[name]
  boxes = @roster.stencils[town.shape].boxes_at(town.x, town.y)
  tally = @measure(boxes, town.worth, @neighbors.first_row[name], slots, parity)
  for k in 0..lanes {
    score = i32(town.penalties[k]) +% tally.stakes[k] +% (tally.areas[k] >> @area_shift)
    keys[k] = (score <<% choice_bits) | i32(k)
  }

  keys[town.count] = (i32(town.worth) << choice_bits) | i32(town.count)
}

// Runs a town's trials, and returns where its name ends up.
pub inline fn Setting.try_town(self, name: Size, keys: Keys, start: u8, roll: Roll) -> Slot {
  var current = Int(keys[start % keys.size])
  for die in roll {
    // The choice bits cancel, so this compares the trial's score, less the allowed rise.
    key = Int(keys[die & (keys.size - 1)])
    current = if key - die <= current { key } else { current }
  }

  town = @roster.names[name]
  town_slot(town, @roster.stencils[town.shape], current & choice_mask)
}

// A river has up to 48 positions of several boxes, so only those that are tried are measured.
pub simd fn Setting.visit_river(
  self,
  name: Size,
  slots: [Slot],
  parity: Parity,
  roll: Roll,
) -> Slot {
  river = @roster.names[name]
  spines = @roster.rivers[river.shape]
  var choice = Int(slots[2 * name + 1 - parity].choice)
  var score = if choice == river.count {
    Int(river.worth)
  } else {
    @score_river(name, choice, slots, parity)
  }

  for die in roll {
    (trial, limit) = (Int(die & choice_mask), score + (die >> choice_bits))
    if trial == river.count {
      if river.worth <= limit { (choice, score) = (trial, river.worth) }
    } else if spines.penalties[trial] <= limit {
      trial_score = @score_river(name, trial, slots, parity)
      if trial_score <= limit { (choice, score) = (trial, trial_score) }
    }
  }

  Slot.new(@roster, name, choice)
}

inline fn Setting.score_river(
  self,
  name: Size,
  position: Size,
  slots: [Slot],
  parity: Parity,
) -> Int {
  river = @roster.names[name]
  spines = @roster.rivers[river.shape]
  tally = @measure(
    spines.boxes(position),
    river.worth,
    @neighbors.first_row[name] + position,
    slots,
    parity,
  )
  var area: i32 = 0, stakes: i32 = 0
  for k in 0..lanes {
    (area, stakes) = (area +% tally.areas[k], stakes +% tally.stakes[k])
  }

  Int(spines.penalties[position]) + stakes + (area >> @area_shift)
}
