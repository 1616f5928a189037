test "a link leads to this sweep's slot of an earlier name, and the last sweep's of a later one" {
  parity = each(0, 1)
  (earlier, later) = (Link.new(from: 7, to: 3), Link.new(from: 7, to: 9))
  expect earlier.neighbor() == 3
    and not earlier.is_to_later()
    and earlier.slot(parity) == 6 + parity
  expect later.neighbor() == 9 and later.is_to_later() and later.slot(parity) == 19 - parity
}
