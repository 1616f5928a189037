import ./measures { distance_between }

// A name may reach a little beyond the limits on features.
type NameCoordinate = Int where -1_010_000_000 <= it <= 1_010_000_000
type Small = Int where -12 <= it <= 12

fn segment(x: Int, y: Int, to_x: Int, to_y: Int) -> Segment {
  Segment { from: Point { x, y }, to: Point { x: to_x, y: to_y } }
}

// Here a distance is either just a limit, or much farther from it than the floats' error.
test "short segments are measured exactly, against every limit" (n: [Small; 8]) {
  (a, b) = (segment(n[0], n[1], n[2], n[3]), segment(n[4], n[5], n[6], n[7]))
  halves = 2.0 * distance_between([a.from, a.to], [b.from, b.to])
  for limit in 0..70 {
    expect a.is_clear_of(b, limit) == (halves > F64(limit) - 0.000001)
    expect a.is_within(limit, b) == (halves < F64(limit) + 0.000001)
  }
}

test "segments of any length are measured as in floats" (n: [NameCoordinate; 8], limit: Halves) {
  (a, b) = (segment(n[0], n[1], n[2], n[3]), segment(n[4], n[5], n[6], n[7]))
  (excess, error) = (distance_between([a.from, a.to], [b.from, b.to]) - F64(limit) / 2.0, 0.00001)
  expect if a.is_clear_of(b, limit) { excess >= -error } else { excess < error }
  expect if a.is_within(limit, b) { excess <= error } else { excess > -error }
}

test "a tie counts as both clear and within, even beside a line across the whole map" {
  long = segment(-800_000_000, -600_000_000, 800_000_000, 600_000_000)
  short = segment(-3, 4, 1, 7)
  expect short.is_clear_of(long, 10) and not short.is_clear_of(long, 11)
  expect short.is_within(10, long) and not short.is_within(9, long)
}
