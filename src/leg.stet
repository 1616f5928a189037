// One *leg* of the tour: a range of names, which one core visits sweep after sweep.
//
// A leg doesn't wait for the legs before it. It guesses that their names stay where they were, and
// when it hears that some have moved, it does again just the visits that those could have changed.

import ./dice { Dice }
import ./packed { each_bit, lanes }
import ./schedule { Heat }
import ./slots { Slot }
import ./visits { Keys, Parity, Setting }

// News for the legs that have a neighbor of this name. `audience` has a bit for each of those.
pub data Move { name: u32, choice: u8, audience: u8 }

// `slots` has room for every name, but only those of the leg's own names and their neighbors are
// used. `border` has the latest news of each own name that other legs need to hear about. `stale`
// has a bit for each own name whose visit has to be done again.
pub type Leg {
  index: Size,
  first: Size,
  end: Size,
  dice: Dice,
  slots: List<Slot>,
  parity: Parity = 0,
  border: List<Move> = [],
  stale: List<u64>,
  pub readonly news: List<Move> = [],
}

// Leg i has the names from `bounds[i]` up to `bounds[i + 1]`. Every name starts off the map.
pub fn Leg.new(setting: Setting, seed: Int, bounds: [Size], index: Size) -> Leg {
  (first, end) = (bounds[index], bounds[index + 1])
  names = setting.roster.names
  var leg = Leg {
    index,
    first,
    end,
    dice: Dice.new(seed, names, first, end),
    slots: List.filled(2 * names.size, Slot {}),
    stale: List.filled((end - first).ceil_div(64), 0),
  }

  for name in first..end {
    leg.set_both(setting, name, names[name].count)
    var audience: u8 = 0
    for link in setting.neighbors.of(name) {
      other = link / 2
      if leg.owns(other) { continue }
      leg.set_both(setting, other, names[other].count)
      audience |= u8(1) << (bounds.partition_point(bound => bound <= other) - 1)
    }

    if audience != 0 {
      leg.border.push(Move { name: u32(name), choice: names[name].count, audience })
    }
  }

  leg
}

inline fn Leg.owns(self, name: Size) -> Bool { @first <= name < @end }

inline fn Leg.set_both(edit self, setting: Setting, name: Size, choice: Size) {
  slot = Slot.new(setting.roster, name, choice)
  (@slots[2 * name], @slots[2 * name + 1]) = (slot, slot)
}

pub fn Leg.slot(self, name: Size) -> Slot { @slots[2 * name + @parity] }

// Makes the next sweep, given all the news of the last one.
pub fn Leg.sweep(edit self, setting: Setting, heard: [Move], done: Size, trials: Size, heat: Heat) {
  for move in heard {
    if move.is_for(@index) and move.name >= @end { @set_both(setting, move.name, move.choice) }
  }

  @parity = 1 - @parity
  @dice.roll(done, trials, heat)
  @visit_all(setting)
  @report()
}

// Corrects this sweep, given the latest news of it.
pub fn Leg.repair(edit self, setting: Setting, heard: [Move]) {
  for move in heard {
    if move.is_for(@index) and move.name < @first {
      @spoil_near(setting, move.name, @slot(move.name).choice)
      @spoil_near(setting, move.name, move.choice)
      @set_both(setting, move.name, move.choice)
    }
  }

  @visit_stale(setting)
  @report()
}

pub fn Leg.has_news_for_later_legs(self) -> Bool {
  @news.any(move => Int(move.audience) >> (@index + 1) != 0)
}

inline fn Move.is_for(self, leg: Size) -> Bool { (@audience >> leg) & 1 == 1 }

// Marks the later visits that could see one choice of a name.
inline fn Leg.spoil_near(edit self, setting: Setting, name: Size, choice: Size) {
  for link in setting.neighbors.near(setting.roster, name, choice) {
    if link % 2 == 1 and @owns(link / 2) {
      offset = link / 2 - @first
      @stale[offset / 64] |= u64(1) << (offset % 64)
    }
  }
}

fn Leg.report(edit self) {
  @news.clear()
  for edit latest in @border {
    choice = @slots[2 * latest.name + @parity].choice
    if choice != latest.choice {
      latest.choice = choice
      @news.push(latest)
    }
  }
}

simd fn Leg.visit_all(edit self, setting: Setting) {
  var keys = [i32(0); 2 * lanes]
  for name in @first..@end {
    @slots[2 * name + @parity] = @visit(setting, name, edit keys)
  }
}

simd fn Leg.visit_stale(edit self, setting: Setting) {
  var keys = [i32(0); 2 * lanes]
  for word in 0..@stale.size {
    while @stale[word] != 0 {
      name = @first + 64 * word + @stale[word].trailing_zeros()
      @stale[word] &= @stale[word] - 1
      (before, after) = (@slot(name).choice, @visit(setting, name, edit keys))
      if after.choice == before { continue }
      @slots[2 * name + @parity] = after
      @spoil_near(setting, name, before)
      @spoil_near(setting, name, after.choice)
    }
  }
}

inline fn Leg.visit(self, setting: Setting, name: Size, edit keys: Keys) -> Slot {
  roll = @dice.rolls[name - @first]
  if setting.roster.names[name].is_river { return setting.visit_river(name, @slots, @parity, roll) }
  setting.score_town(name, @slots, @parity, edit keys)
  setting.try_town(name, keys, @slots[2 * name + 1 - @parity].choice, roll)
}
