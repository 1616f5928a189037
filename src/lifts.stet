// Works out how far a name that lies on top of its river has to move to reach each bank.

import ./features { Side }
import ./geometry { Point }
import ./positions { margin }

// How far the spine has to move toward one bank for every piece to be clear of its part of the
// river: `bare` to just touch the center line, and `clear` to keep its distance.
pub data Lift { bare: Int, clear: Int }

// Returns the lifts toward the upper bank and the lower one. Joint i is at sample 2i + 1.
pub fn lifts(spine: [Point], samples: [Point], half_width: Int, height: Side) -> (Lift, Lift) {
  bank = half_width + height.ceil_div(2)
  clearance = bank + margin(height)
  heading = spine[spine.size - 1].minus(spine[0])
  (heading_units, heading_parts) = (heading.length(), length_in_parts(heading))
  var upper = Lift { bare: 0, clear: clearance }, lower = upper
  for piece in 0..spine.size - 1 {
    step = spine[piece + 1].minus(spine[piece])
    slant = heading.dot(step)
    rough = Gauge { parts: 1, piece: step.length(), heading: heading_units, slant }
    fine = Gauge {
      parts: parts_per_unit,
      piece: length_in_parts(step),
      heading: heading_parts,
      slant,
    }

    (above, below) = bulges(spine, samples, piece)
    upper.raise_over(above, rough, fine, bank, clearance)
    lower.raise_over(below, rough, fine, bank, clearance)
  }

  (upper, lower)
}

// Makes a lift enough for one more piece. At `bank` from the center line its letters are just dry,
// and at `clearance` they have their margin too.
//
// Rough lengths are rounded down, and the wider the river, the more room that loses. It may come
// out of the margin, but the letters have to stay on the bank, so that's measured finely.
inline fn Lift.raise_over(
  edit self,
  bulge: Int,
  rough: Gauge,
  fine: Gauge,
  bank: Int,
  clearance: Int,
) {
  @bare = max(@bare, rough.lift(bulge, distance: 0))
  @clear = max(@clear, max(rough.lift(bulge, clearance), fine.lift(bulge, bank) + 1))
}

// Returns how far the river strays above one piece and below it, each times the piece's length.
inline fn bulges(spine: [Point], samples: [Point], piece: Size) -> (Int, Int) {
  step = spine[piece + 1].minus(spine[piece])

  // Inside a bend, the move carries the name's ends past its own stretch of the river.
  first = if piece == 0 { 0 } else { 2 * piece + 1 }
  end = if piece == spine.size - 2 { samples.size } else { 2 * piece + 4 }
  var least = Int.max_value(), most = Int.min_value()
  for sample in samples[first..end] {
    side = step.cross(sample.minus(spine[piece]))
    (least, most) = (min(least, side), max(most, side))
  }

  (-least, most)
}

// The lengths of one piece and of the whole spine's heading, where a unit has `parts` parts.
// `slant` is the dot product of the two.
data Gauge { parts: Int, piece: Int, heading: Int, slant: Int }

// Returns the move that takes the piece `distance` beyond a bulge. The more it slants from the
// heading, the farther that is.
inline fn Gauge.lift(self, bulge: Int, distance: Int) -> Int {
  scaled(distance * @piece + bulge * @parts, @heading, @slant * @parts * @parts)
}

const parts_per_unit = 1024

// The length is rounded up.
fn length_in_parts(step: Point) -> Int {
  (step.dot(step) * parts_per_unit * parts_per_unit - 1).isqrt() + 1
}

// Returns `amount * times / over`. Dividing an i128 is slow, and only huge names need it.
inline fn scaled(amount: Int, times: Int, over: Int) -> Int {
  if amount.checked_mul(times) is some(product) { return product / over }
  Int(i128(amount) * times / over)
}
