// When the search tries which move, and how much worse a move may make things.
//
// A *sweep* visits each name once, in order. It's all in whole numbers, since in floats it would
// take powers and logarithms, whose last digits could differ from one machine to another.

// The search starts out hot enough to drop the least important names freely, and ends cold enough
// to care which side of its dot a name is on. Settling does the rest.
const first_temperature = 512
const halvings = 4

// A name gets several trials in a row, all against the same neighbors. Only the last sweep may have
// fewer.
pub const trials_per_visit = 8

pub type Heat = Int where 0 <= it <= 1024

// The temperature halves at even intervals, and falls in a straight line within each.
pub fn temperature(done: Size, total: Size) -> Heat {
  require done < total

  progress = done * halvings
  start = first_temperature >> (progress / total)
  start - Int(i128(start / 2) * (progress % total) / total)
}

// Returns about `heat * -log2(bits / 2^32)`, with a straight line between powers of two.
pub inline fn allowed_rise(bits: u32, heat: Heat) -> u32 {
  odd = bits | 1
  zeros = odd.leading_zeros()

  // This is the leading one and the eight bits after it, so it's from 256 to 511.
  leading = (odd <<% zeros) >> 23
  (u32(heat) * (u32(zeros) * 256 + (512 - leading))) >> 8
}

// Scales random bits to a number from 0 to `count - 1`.
pub inline fn pick(bits: u32, count: u8) -> u32 { u32((u64(bits) * u64(count)) >> 32) }
