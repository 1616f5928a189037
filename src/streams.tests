test "each lane draws its own part of what one generator would" (
  seed: Int,
  start: u16,
  spacing: u8,
) {
  var rng = random.new(seed), streams = Streams.new(seed, start / 16, spacing)
  drawn = List.filled_by(start / 16 + lanes * spacing + 3, _ => rng.next())
  for i in 0..3 {
    for k, bits in streams.next() { expect bits == drawn[start / 16 + k * spacing + i] }
  }
}

test "two long jumps end where one over both does" (seed: Int, first: u32, second: u32) {
  var streams = Streams.new(seed, start: Int(first) << 20, spacing: 1)
  streams.skip(Jump.over(second))
  expect streams == Streams.new(seed, start: (Int(first) << 20) + second, spacing: 1)
}
