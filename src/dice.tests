import random

test "any range of names gets the numbers that one generator would give it" (
  seed: Int,
  sizes: (u8, u8, u8),
  total: u8,
) {
  (first, end) = (Int(sizes.0) / 8, Int(sizes.0) / 8 + sizes.1 / 4)
  names = List.filled_by(end + sizes.2 / 8, i => Name { count: u8(i * 7 % 49) })
  var dice = Dice.new(seed, names, first, end), rng = random.new(seed)
  for done in 0..total / 8 by trials_per_visit {
    trials = min(trials_per_visit, total / 8 - done)
    dice.roll(done, trials, heat: 512 - done)
    for index, name in names {
      var expected = [blank; trials_per_visit]
      for trial in 0..trials {
        bits = rng.next()
        rise = allowed_rise(u32.wrap(bits), 512 - done)
        expected[trial] = i32(rise * 64 + pick(u32(bits >> 32), name.count + 1))
      }

      if first <= index < end { expect dice.rolls[index - first] == expected }
    }
  }
}
