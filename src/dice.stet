// Rolls the random numbers for a range of names, a whole sweep at a time. They're exactly those
// that one generator would give if it were asked once for each trial of each name.

import ./packed { lanes }
import ./roster { Name }
import ./schedule { Heat, allowed_rise, pick, trials_per_visit }
import ./streams { Jump, Streams }

// A *die* has a trial's allowed rise in its high bits, and the choice to try in this many low ones.
pub const choice_bits = 6

pub type Roll = [i32; trials_per_visit]

// This fills the trials that a short sweep lacks. Its rise is so far below zero that it never wins.
const blank = i32.min_value()

// The range is cut into sixteen runs, one for each lane. `sides[i][k]` is how many choices name i
// of run k has, and `rolls` has each name's dice for the latest sweep.
//
// `to_next_sweep` takes a lane from the end of its run to the start of it in the following sweep.
pub type Dice {
  seed: Int,
  first: Size,
  name_count: Size,
  sides: List<[u8; lanes]>,
  streams: Streams,
  to_next_sweep: Jump,
  pub readonly rolls: List<Roll>,
} where rolls.size == lanes * sides.size

// The dice are for `names[first..end]`.
pub fn Dice.new(seed: Int, names: [Name], first: Size, end: Size) -> Dice {
  run = (end - first).ceil_div(lanes)
  var sides = List.filled(run, [u8(1); lanes])
  for i, name in names[first..end] { sides[i % run][i / run] = name.count + 1 }

  Dice {
    seed,
    first,
    name_count: names.size,
    sides,
    streams: Streams.new(seed, first * trials_per_visit, run * trials_per_visit),
    to_next_sweep: Jump.over((names.size - run) * trials_per_visit),
    rolls: List.filled(run * lanes, [0; trials_per_visit]),
  }
}

// Rolls the next sweep, before which each name has had `done` trials.
pub fn Dice.roll(edit self, done: Size, trials: Size, heat: Heat) {
  if trials == trials_per_visit {
    if done > 0 { @streams.skip(@to_next_sweep) }
    roll_all(edit @streams, @sides, heat, edit @rolls)
    return
  }

  @streams = Streams.new(@seed, done * @name_count + @first * trials, @sides.size * trials)
  @rolls.fill([blank; trials_per_visit])
  for i, sides in @sides {
    for trial in 0..trials {
      for k, bits in @streams.next() {
        @rolls[k * @sides.size + i][trial] = die(bits, sides[k], heat)
      }
    }
  }
}

simd fn roll_all(edit streams: Streams, sides: [[u8; lanes]], heat: Heat, edit rolls: [Roll]) {
  require rolls.size == lanes * sides.size

  var state = copy streams
  for i, counts in sides {
    var dice = [[i32(0); lanes]; trials_per_visit]
    for trial in 0..trials_per_visit {
      bits = state.next()
      for k in 0..lanes { dice[trial][k] = die(bits[k], counts[k], heat) }
    }

    for k in 0..lanes {
      var roll = [i32(0); trials_per_visit]
      for trial in 0..trials_per_visit { roll[trial] = dice[trial][k] }
      rolls[k * sides.size + i] = roll
    }
  }

  streams = state
}

inline fn die(bits: u64, sides: u8, heat: Heat) -> i32 {
  i32((allowed_rise(u32.wrap(bits), heat) << choice_bits) | pick(u32(bits >> 32), sides))
}
