test "the temperature falls steadily from 512 to 32" {
  steps = List.filled_by(1000, done => temperature(done, 1000))
  expect steps.reversed().is_sorted()
  expect [steps[0], steps[125], steps[250], steps[500], steps[999]].list()
    == [512, 384, 256, 128, 33]
}

test "the allowed rise is close to the logarithm that it stands for" (bits: u32) {
  exact = -1000.0 * (F64(bits | 1) / 4294967296.0).log2()
  expect exact - 1.0 <= F64(allowed_rise(bits, 1000)) <= exact + 91.0
}

expect pick(0, 17) == 0 and pick(0x8000_0000, 17) == 8 and pick(0xffff_ffff, 17) == 16
