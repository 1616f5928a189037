// One *leg* of the tour: a range of names, which one core visits sweep after sweep.
//
// A leg doesn't wait for the legs before it. It guesses that their names stay where they were, and
// when it hears that some have moved, it does again just the visits that those could have changed.

import masks
import ./crossings { Crossings }
import ./dice { Dice }
import ./itinerary { Itinerary }
import ./schedule { Heat }
import ./slots { Slot }
import ./visits { Parity, Setting }

// News for the legs that have a neighbor of this name. `audience` has a bit for each of those.
pub data Move { name: u32, choice: u8, audience: u8 }

// `slots` has room for every name, but only those of the leg's own names and their neighbors are
// used. `border` has the latest news of each own name that other legs need to hear about. `stale`
// has a bit for each own name whose visit has to be done again.
pub type Leg {
  index: Size,
  first: Size,
  end: Size,
  itinerary: Itinerary,
  dice: Dice,
  crossings: Crossings,
  slots: List<Slot>,
  parity: Parity = 0,
  border: List<Move> = [],
  stale: List<u8>,
  pub readonly news: List<Move> = [],
}

// Leg i has the names from `bounds[i]` up to `bounds[i + 1]`. Every name starts off the map.
pub fn Leg.new(setting: Setting, seed: Int, bounds: [Size], index: Size) -> Leg {
  (first, end) = (bounds[index], bounds[index + 1])
  names = setting.roster.names
  var leg = Leg {
    index,
    first,
    end,
    itinerary: Itinerary.new(setting.roster, setting.neighbors, first, end),
    dice: Dice.new(seed, names, first, end),
    crossings: Crossings.new(first, end),
    slots: List.filled(2 * names.size, Slot {}),
    stale: List.filled(names.size + 64, 0),
  }

  for name in first..end {
    leg.set_both(setting, name, names[name].count)
    var audience: u8 = 0
    for link in setting.neighbors.of(name) {
      other = link / 2
      if leg.owns(other) { continue }
      leg.set_both(setting, other, names[other].count)
      audience |= u8(1) << (bounds.partition_point(bound => bound <= other) - 1)
    }

    if audience != 0 {
      leg.border.push(Move { name: u32(name), choice: names[name].count, audience })
    }
  }

  leg
}

inline fn Leg.owns(self, name: Size) -> Bool { @first <= name < @end }

inline fn Leg.set_both(edit self, setting: Setting, name: Size, choice: Size) {
  slot = Slot.new(setting.roster, name, choice)
  (@slots[2 * name], @slots[2 * name + 1]) = (slot, slot)
}

pub fn Leg.slot(self, name: Size) -> Slot { @slots[2 * name + @parity] }

// Makes the next sweep, given all the news of the last one.
pub fn Leg.sweep(edit self, setting: Setting, heard: [Move], done: Size, trials: Size, heat: Heat) {
  for move in heard {
    if move.is_for(@index) and move.name >= @end { @hear(setting, move) }
  }

  @parity = 1 - @parity
  @dice.roll(done, trials, heat)
  @visit_all(setting)
  @report()
}

// Corrects this sweep, given the latest news of it.
pub fn Leg.repair(edit self, setting: Setting, heard: [Move]) {
  for move in heard {
    if move.is_for(@index) and move.name < @first {
      @spoil(setting, move.name, @slot(move.name).choice, move.choice)
      @hear(setting, move)
    }
  }

  @visit_stale(setting)
  @report()
}

pub fn Leg.has_news_for_later_legs(self) -> Bool {
  @news.any(move => Int(move.audience) >> (@index + 1) != 0)
}

inline fn Move.is_for(self, leg: Size) -> Bool { (@audience >> leg) & 1 == 1 }

inline fn Leg.hear(edit self, setting: Setting, move: Move) {
  if setting.roster.names[move.name].is_river {
    @crossings.move(
      setting.roster,
      setting.neighbors,
      move.name,
      @slot(move.name).choice,
      move.choice,
    )
  }

  @set_both(setting, move.name, move.choice)
}

// Marks the later visits that could see a name's move. Marks on other legs' names are never read.
inline fn Leg.spoil(edit self, setting: Setting, name: Size, from: Size, to: Size) {
  if setting.roster.names[name].is_river {
    mark_later(edit @stale, setting.neighbors.near(setting.roster, name, from))
    mark_later(edit @stale, setting.neighbors.near(setting.roster, name, to))
  } else {
    mark_later(edit @stale, setting.neighbors.of(name))
  }
}

inline fn mark_later(edit stale: [u8], links: [u32]) {
  for link in links { stale[link / 2] |= u8(link % 2) }
}

fn Leg.report(edit self) {
  @news.clear()
  for edit latest in @border {
    choice = @slots[2 * latest.name + @parity].choice
    if choice != latest.choice {
      latest.choice = choice
      @news.push(latest)
    }
  }
}

fn Leg.visit_all(edit self, setting: Setting) {
  var start: u32 = 0
  for end in @itinerary.run_ends {
    run = @itinerary.stops[start..end]
    if run[0].name.is_river {
      name = run[0].index
      from = @slots[2 * name + 1 - @parity].choice
      to = setting.visit_river(name, @slots, @parity, @dice.rolls[name - @first])
      @slots[2 * name + @parity] = Slot.new(setting.roster, name, to)
      if to != from {
        @crossings.move(setting.roster, setting.neighbors, name, from, to)
      }
    } else {
      setting.visit_run(run, @first, @dice.rolls, @crossings, edit @slots, @parity)
    }

    start = end
  }
}

simd fn Leg.visit_stale(edit self, setting: Setting) {
  var next = @first
  while next < @end {
    marks = @stale[next..next + 64]
    skipped = masks.first_set_bit(masks.bitmask_x64(k => marks[k] != 0))
    name = next + skipped
    next = name + Int(skipped < 64)
    if skipped == 64 or name >= @end { continue }

    @stale[name] = 0
    (from, roll) = (@slot(name).choice, @dice.rolls[name - @first])
    is_river = setting.roster.names[name].is_river
    to = if is_river {
      setting.visit_river(name, @slots, @parity, roll)
    } else {
      setting.visit_town(name, @slots, @parity, roll)
    }

    if to == from { continue }
    @slots[2 * name + @parity] = Slot.new(setting.roster, name, to)
    @spoil(setting, name, from, to)
    if is_river {
      @crossings.move(setting.roster, setting.neighbors, name, from, to)
    }
  }
}
