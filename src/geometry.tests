const unit = Rect { left: 0, top: 0, right: 1, bottom: 1 }

expect unit.overlaps(unit)
expect not unit.overlaps(Rect { left: 1, top: 0, right: 2, bottom: 1 })
expect not unit.overlaps(Rect { left: 0, top: 1, right: 1, bottom: 2 })

// These cross like a plus sign, so neither has a corner inside the other.
expect Rect { left: -5, top: 0, right: 5, bottom: 1 }.overlaps(Rect { ..unit, top: -5, bottom: 5 })

type Offset = Int where -2_000_000_000 <= it <= 2_000_000_000
type Length = Int where 1 <= it <= 10_000_000

expect Point { x: 1, y: -1 }.with_length(100) == Point { x: 71, y: -71 }
expect Point { x: -1000, y: 1 }.with_length(15) == Point { x: -15, y: 0 }

test "a resized vector is just long enough, and keeps its direction" (
  x: Offset,
  y: Offset,
  length: Length,
) {
  if x == 0 and y == 0 { return }
  original = Point { x, y }
  resized = original.with_length(length)
  expect resized.length() == length
  expect original.dot(resized) > 0 and original.cross(resized).abs() <= 2 * original.length()
}

test "the z order finishes each square before it starts the next" {
  keys = [(0, 0), (1, 0), (0, 1), (1, 1), (2, 0)].map(((x, y)) => Point { x, y }.z_order())
  expect keys.map(key => key - keys[0]) == [0, 1, 2, 3, 4]
}
