// Visits a range of names, sweep after sweep.

import ./dice { Dice }
import ./packed { lanes }
import ./schedule { Heat }
import ./slots { Slot }
import ./visits { Parity, Setting }

pub type Leg { first: Size, end: Size, dice: Dice, slots: List<Slot>, parity: Parity = 0 }

// Every name starts off the map.
pub fn Leg.new(setting: Setting, seed: Int, first: Size, end: Size) -> Leg {
  names = setting.roster.names
  slots = List.filled_by(2 * names.size, i => Slot.new(setting.roster, i / 2, names[i / 2].count))
  Leg { first, end, dice: Dice.new(seed, names, first, end), slots }
}

pub fn Leg.sweep(edit self, setting: Setting, done: Size, trials: Size, heat: Heat) {
  @parity = 1 - @parity
  @dice.roll(done, trials, heat)
  @visit_all(setting)
}

simd fn Leg.visit_all(edit self, setting: Setting) {
  var keys = [i32(0); 2 * lanes]
  for name in @first..@end {
    roll = @dice.rolls[name - @first]
    @slots[2 * name + @parity] = if setting.roster.names[name].is_river {
      setting.visit_river(name, @slots, @parity, roll)
    } else {
      setting.score_town(name, @slots, @parity, edit keys)
      setting.try_town(name, keys, @slots[2 * name + 1 - @parity].choice, roll)
    }
  }
}

pub fn Leg.slot(self, name: Size) -> Slot { @slots[2 * name + @parity] }
