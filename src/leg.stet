// One *leg* of the tour: a range of names, which one core visits sweep after sweep.
//
// A leg doesn't wait for the legs before it. It guesses that their names stay where they were, and
// when it hears that some have moved, it does again just the visits that those could have changed.

import masks
import ./crossings { Crossings }
import ./dice { Dice }
import ./itinerary { Itinerary }
import ./links { Link, Parity }
import ./positions { Choice }
import ./schedule { Heat }
import ./slots { Slot }
import ./visits { Setting }

// `slots` and `stale` have room for every name, but only the leg's own names and their neighbors
// have slots in use. `earlier` and `later` are those neighbors, in the legs before and after.
//
// The borders are the own names that have such neighbors, and `news` has their choices, among bytes
// for all the own names. It's urgent if it has just changed for a later leg, which then has to
// repair its sweep. `stale` is 1 for each visit that has to be done again.
pub type Leg {
  pub readonly first: Size,
  pub readonly end: Size,
  itinerary: Itinerary,
  dice: Dice,
  crossings: Crossings,
  slots: List<Slot>,
  stale: List<u8>,
  parity: Parity = 0,
  earlier: List<u32> = [],
  later: List<u32> = [],
  border_with_earlier: List<u32> = [],
  border_with_later: List<u32> = [],
  pub readonly news: List<Choice>,
  pub readonly is_news_urgent: Bool = false,
} where news.size == end - first

// Every name starts off the map.
pub fn Leg.new(setting: Setting, seed: Int, first: Size, end: Size) -> Leg {
  names = setting.roster.names
  var leg = Leg {
    first,
    end,
    itinerary: Itinerary.new(setting.roster, setting.neighbors, first, end),
    dice: Dice.new(seed, names, first, end),
    crossings: Crossings.new(first, end),
    slots: List.filled(2 * names.size, Slot {}),
    stale: List.filled(names.size + 64, 0),
    news: names[first..end].map(name => name.left_off()),
  }

  var is_near = List.filled(names.size, false)
  for name in first..end {
    var least = name, most = name
    for link in setting.neighbors.of(name) {
      is_near[link.neighbor()] = true
      (least, most) = (min(least, link.neighbor()), max(most, link.neighbor()))
    }

    is_near[name] = true
    if most >= end {
      leg.border_with_later.push(u32(name))
    } else if least < first {
      leg.border_with_earlier.push(u32(name))
    }
  }

  for name, entry in names {
    if not is_near[name] { continue }
    leg.set_both(setting, name, entry.left_off())
    if name < first { leg.earlier.push(u32(name)) }
    if name >= end { leg.later.push(u32(name)) }
  }

  leg
}

inline fn Leg.set_both(edit self, setting: Setting, name: Size, choice: Choice) {
  slot = Slot.new(setting.roster, name, choice)
  (@slots[2 * name], @slots[2 * name + 1]) = (slot, slot)
}

pub inline fn Leg.slot(self, name: Size) -> Slot { @slots[2 * name + @parity] }

// Makes the next sweep. `heard` has every leg's news, as the last sweep ended.
pub fn Leg.sweep(
  edit self,
  setting: Setting,
  heard: [Choice],
  done: Size,
  trials: Size,
  heat: Heat,
) {
  for i in 0..@later.size {
    name = @later[i]
    if heard[name] != @slot(name).choice { @hear(setting, name, heard[name]) }
  }

  @parity = 1 - @parity
  @dice.roll(done, trials, heat)
  @visit_all(setting)
  @report()
}

// Corrects this sweep. `heard` has every leg's latest news of it.
pub fn Leg.repair(edit self, setting: Setting, heard: [Choice]) {
  for i in 0..@earlier.size {
    name = @earlier[i]
    if heard[name] == @slot(name).choice { continue }
    @spoil(setting, name, @slot(name).choice, heard[name])
    @hear(setting, name, heard[name])
  }

  @visit_stale(setting)
  @report()
}

inline fn Leg.hear(edit self, setting: Setting, name: Size, choice: Choice) {
  if setting.roster.names[name].is_river {
    @crossings.move(setting.roster, setting.neighbors, name, @slot(name).choice, choice)
  }

  @set_both(setting, name, choice)
}

// Marks the later visits that could see a name's move. Marks on other legs' names are never read.
inline fn Leg.spoil(edit self, setting: Setting, name: Size, from: Choice, to: Choice) {
  if setting.roster.names[name].is_river {
    mark_later(edit @stale, setting.neighbors.near(setting.roster, name, from))
    mark_later(edit @stale, setting.neighbors.near(setting.roster, name, to))
  } else {
    mark_later(edit @stale, setting.neighbors.of(name))
  }
}

inline fn mark_later(edit stale: [u8], links: [Link]) {
  for link in links { stale[link.neighbor()] |= u8(link.is_to_later()) }
}

fn Leg.report(edit self) {
  for name in @border_with_earlier { @news[name - @first] = @slot(name).choice }

  var changes: u8 = 0
  for name in @border_with_later {
    changes |= @news[name - @first] ^ @slot(name).choice
    @news[name - @first] = @slot(name).choice
  }

  @is_news_urgent = changes != 0
}

fn Leg.visit_all(edit self, setting: Setting) {
  var start: u32 = 0
  for end in @itinerary.run_ends {
    run = @itinerary.stops[start..end]
    if run[0].name.is_river {
      name = Size(run[0].index)
      from = @slots[2 * name + 1 - @parity].choice
      to = setting.visit_river(name, @slots, @parity, @dice.rolls[name - @first])
      @slots[2 * name + @parity] = Slot.new(setting.roster, name, to)
      if to != from {
        @crossings.move(setting.roster, setting.neighbors, name, from, to)
      }
    } else {
      setting.visit_run(run, @first, @dice.rolls, @crossings, edit @slots, @parity)
    }

    start = end
  }
}

simd fn Leg.visit_stale(edit self, setting: Setting) {
  var next = @first
  while next < @end {
    marks = @stale[next..next + 64]
    skipped = masks.first_set_bit(masks.bitmask_x64(k => marks[k] != 0))
    name = next + skipped
    next = name + Int(skipped < 64)
    if skipped == 64 or name >= @end { continue }

    @stale[name] = 0
    (from, roll) = (@slot(name).choice, @dice.rolls[name - @first])
    is_river = setting.roster.names[name].is_river
    to = if is_river {
      setting.visit_river(name, @slots, @parity, roll)
    } else {
      setting.visit_town(name, @slots, @parity, roll)
    }

    if to == from { continue }
    @slots[2 * name + @parity] = Slot.new(setting.roster, name, to)
    @spoil(setting, name, from, to)
    if is_river {
      @crossings.move(setting.roster, setting.neighbors, name, from, to)
    }
  }
}
