// One name's eight trials, scored against its listed neighbors. This is the hot loop.
//
// A name has two slots, `slots[2 * name + parity]`, one for the even sweeps and one for the odd. A
// visit reads this sweep's slots of the names before it, and the last sweep's of the rest, which is
// `slots[link ^ parity]` in both cases. So it can be done again, even after later names have moved.

import ./crossings { Crossings }
import ./dice { Roll, choice_bits }
import ./itinerary { Stop }
import ./neighbors { Neighbors }
import ./packed { Boxes, lanes }
import ./positions { Choice }
import ./roster { Name, Roster }
import ./slots { Slot, town_slot }
import ./tallies { Tally }

pub type Parity = Int where 0 <= it <= 1
type LaneShift = Int where 0 <= it < 32

// What every visit reads, and none changes.
pub data Setting { roster: read Roster, neighbors: read Neighbors, area_shift: LaneShift }

pub fn Setting.new(roster: Roster, neighbors: Neighbors) -> Setting {
  // An area has at most 31 bits here, so a longer shift would leave the same nothing.
  Setting { roster, neighbors, area_shift: min(neighbors.area_shift, 31) }
}

// A *key* has a choice's score in its high bits and the choice in its low ones, as a die does.
// These are a town's, by choice.
type Keys = [i32; 2 * lanes]

const choice_mask = (1 << choice_bits) - 1

// Visits a run of towns from an itinerary. `rolls` and `crossings` start at the name `first`.
//
// Each town is scored before the last one's trials are run. The two don't depend on each other, so
// the processor does the vector work of one during the scalar work of the other.
pub simd fn Setting.visit_run(
  self,
  run: [Stop],
  first: Size,
  rolls: [Roll],
  crossings: Crossings,
  edit slots: [Slot],
  parity: Parity,
) {
  (stencils, links) = (@roster.stencils[..], @neighbors.links[..])
  var keys = [[i32(0); 2 * lanes]; 2]
  for i in 0..=run.size {
    if i < run.size {
      stop = run[i]
      boxes = stencils[stop.name.shape].boxes_at(stop.name.x, stop.name.y)
      var tally = copy crossings.tallies[crossings.entry_of[stop.index - first]]
      add_towns(
        edit tally,
        boxes,
        stop.name.worth,
        links[stop.first_link..stop.end_link],
        slots,
        parity,
      )
      set_keys(edit keys[i % 2], stop.name, tally, @area_shift)
    }

    if i > 0 {
      stop = run[i - 1]
      start = slots[2 * Int(stop.index) + 1 - parity].choice
      choice = try_keys(keys[(i - 1) % 2], start, rolls[stop.index - first])
      slots[2 * Int(stop.index) + parity] = town_slot(stop.name, stencils[stop.name.shape], choice)
    }
  }
}

// Returns the choice that a town's visit ends with. Unlike `visit_run`, it needs only the slots.
pub inline fn Setting.visit_town(
  self,
  name: Size,
  slots: [Slot],
  parity: Parity,
  roll: Roll,
) -> Choice {
  town = @roster.names[name]
  boxes = @roster.stencils[town.shape].boxes_at(town.x, town.y)
  var keys = [i32(0); 2 * lanes]
  set_keys(
    edit keys,
    town,
    @measure(boxes, town.worth, @neighbors.first_row[name], slots, parity),
    @area_shift,
  )
  try_keys(keys, slots[2 * name + 1 - parity].choice, roll)
}

// Measures sixteen boxes against every box of the neighbors in a row.
inline fn Setting.measure(
  self,
  boxes: Boxes,
  worth: u16,
  row: Size,
  slots: [Slot],
  parity: Parity,
) -> Tally {
  var tally = Tally {}
  add_towns(edit tally, boxes, worth, @neighbors.towns(row), slots, parity)
  for link in @neighbors.rivers(row) {
    river = slots[link ^ u32(parity)]
    river.each_piece_near(
      boxes,
      @roster,
      link / 2,
      box => tally.add(boxes, box, min(worth, river.worth)),
    )
  }

  tally
}

inline fn add_towns(
  edit tally: Tally,
  boxes: Boxes,
  worth: u16,
  links: [u32],
  slots: [Slot],
  parity: Parity,
) {
  for link in links {
    town = slots[link ^ u32(parity)]
    tally.add(boxes, town.box, min(worth, town.worth))
  }
}

// Scores every choice of a town's name, which takes no longer than scoring one would. The keys
// don't wrap, since scores stay below `score_limit`.
inline fn set_keys(edit keys: Keys, town: Name, tally: Tally, area_shift: LaneShift) {
  for k in 0..lanes {
    score = i32(town.penalties[k]) +% tally.stakes[k] +% (tally.areas[k] >> area_shift)
    keys[k] = (score <<% choice_bits) | i32(k)
  }

  keys[town.count] = (i32(town.worth) << choice_bits) | i32(town.count)
}

// Runs a town's trials, and returns the choice that they end with.
inline fn try_keys(keys: Keys, start: Choice, roll: Roll) -> Choice {
  var current = Int(keys[start % keys.size])
  for die in roll {
    // The choice bits cancel, so this compares the trial's score, less the allowed rise.
    key = Int(keys[die & (keys.size - 1)])
    current = if key - die <= current { key } else { current }
  }

  Choice(current & choice_mask)
}

// A river has up to 48 positions of several boxes, so only those that are tried are measured.
pub simd fn Setting.visit_river(
  self,
  name: Size,
  slots: [Slot],
  parity: Parity,
  roll: Roll,
) -> Choice {
  river = @roster.names[name]
  spines = @roster.rivers[river.shape]
  var choice = Int(slots[2 * name + 1 - parity].choice)
  var score = if choice == river.count {
    Int(river.worth)
  } else {
    @score_river(name, choice, slots, parity)
  }

  for die in roll {
    (trial, limit) = (Int(die & choice_mask), score + (die >> choice_bits))
    if trial == river.count {
      if river.worth <= limit { (choice, score) = (trial, river.worth) }
    } else if spines.penalties[trial] <= limit {
      trial_score = @score_river(name, trial, slots, parity)
      if trial_score <= limit { (choice, score) = (trial, trial_score) }
    }
  }

  Choice(choice)
}

inline fn Setting.score_river(
  self,
  name: Size,
  position: Size,
  slots: [Slot],
  parity: Parity,
) -> Int {
  river = @roster.names[name]
  spines = @roster.rivers[river.shape]
  tally = @measure(
    spines.boxes(position),
    river.worth,
    @neighbors.first_row[name] + position,
    slots,
    parity,
  )
  var area: i32 = 0, stakes: i32 = 0
  for k in 0..lanes {
    (area, stakes) = (area +% tally.areas[k], stakes +% tally.stakes[k])
  }

  Int(spines.penalties[position]) + stakes + (area >> @area_shift)
}
