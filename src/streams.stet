// Sixteen copies of the generator in `random`, each at its own place in one seed's sequence. So
// vector instructions can draw many of the numbers that a single generator would, in another order.

import random
import ./packed { lanes }

// The four words of xoshiro256**, for each lane.
pub type Streams { a: [u64; lanes], b: [u64; lanes], c: [u64; lanes], d: [u64; lanes] }

// Lane k starts after the seed's first `start + k * spacing` numbers.
pub fn Streams.new(seed: Int, start: Size, spacing: Size) -> Streams {
  (a, b, c, d) = random.new(seed).stand_in()
  var streams = Streams { a: [a; lanes], b: [b; lanes], c: [c; lanes], d: [d; lanes] }
  if start > 0 { streams.skip(Jump.over(start)) }

  // A lane makes one jump for each bit of its index.
  var jump = Jump.over(spacing)
  for bit in 0..lanes.trailing_zeros() {
    var ahead = copy streams
    ahead.skip(jump)
    for k in 0..lanes {
      if (k >> bit) & 1 == 0 { continue }
      (streams.a[k], streams.b[k]) = (ahead.a[k], ahead.b[k])
      (streams.c[k], streams.d[k]) = (ahead.c[k], ahead.d[k])
    }

    jump = jump.doubled()
  }

  streams
}

// Returns 64 random bits for each lane.
pub inline fn Streams.next(edit self) -> [u64; lanes] {
  var bits = [u64(0); lanes]
  for k in 0..lanes {
    bits[k] = (@b[k] *% 5).rotate_left(7) *% 9
    shifted = @b[k] <<% 17
    @c[k] ^= @a[k]
    @d[k] ^= @b[k]
    @b[k] ^= @c[k]
    @a[k] ^= @d[k]
    @c[k] ^= shifted
    @d[k] = @d[k].rotate_left(45)
  }

  bits
}

// A step of the generator is linear in the bits of its state. So the state after any number of
// steps is the exclusive or of some of the next 256 states, and a jump has a bit for each of those.
//
// Read as a polynomial, the jump over n steps is the remainder of x^n by `modulus`.
pub type Jump { words: [u64; 4] }

// The characteristic polynomial of xoshiro256, lowest word first and without its x^256.
const modulus: [u64; 4] = [
  0x9d11_6f2b_b0f0_f001, 0x0280_002b_cefd_1a5e, 0x04b4_edcf_2625_9f85, 0x0003_c03c_3f3e_cb19,
]

pub fn Jump.over(steps: Size) -> Jump {
  // The top eight bits of `steps` leave no remainder to take.
  low_bits = max(steps.bit_width() - 8, 0)
  var jump = Jump { words: [0; 4] }
  jump.words[(steps >> low_bits) / 64] = u64(1) << ((steps >> low_bits) % 64)
  for bit in reverse 0..low_bits {
    jump = jump.doubled()
    if (steps >> bit) & 1 == 1 { jump = jump.longer() }
  }

  jump
}

inline fn Jump.has(self, bit: Size) -> Bool { (@words[bit / 64] >> (bit % 64)) & 1 == 1 }

// Returns the jump over one more step, by multiplying by x.
inline fn Jump.longer(self) -> Jump {
  var words = [u64(0); 4]
  for i in 0..4 {
    carry = if i == 0 { 0 } else { @words[i - 1] >> 63 }
    words[i] = ((@words[i] <<% 1) | carry) ^ (modulus[i] * (@words[3] >> 63))
  }

  Jump { words }
}

// Returns the jump over twice as many steps, by squaring.
fn Jump.doubled(self) -> Jump {
  var square = Jump { words: [0; 4] }
  for bit in reverse 0..256 {
    square = square.longer()
    for i in 0..4 { square.words[i] ^= @words[i] * u64(@has(bit)) }
  }

  square
}

pub simd fn Streams.skip(edit self, jump: Jump) {
  var state = copy self
  var sum = Streams { a: [0; lanes], b: [0; lanes], c: [0; lanes], d: [0; lanes] }
  for bit in 0..256 {
    if jump.has(bit) {
      for k in 0..lanes {
        sum.a[k] ^= state.a[k]
        sum.b[k] ^= state.b[k]
        sum.c[k] ^= state.c[k]
        sum.d[k] ^= state.d[k]
      }
    }

    _ = state.next()
  }

  self = sum
}
