// The plain version of towns.stet, which writes each of the sixteen positions out by hand.

import ./features { Town }
import ./geometry { Rect }
import ./plain { Candidate }
import ./positions { Position }

pub fn town_candidates(town: Town, width: Int, height: Int) -> List<Candidate> {
  side = town.radius + (height + 5) / 6
  corner = (5 * side + 6) / 7

  // Each has the box's left and top edges, measured from the dot, and its penalty.
  offsets = [
    (corner, -corner - height, 0),
    (side, -(3 * height / 4), 20),
    (corner, corner, 40),
    (side, -(height / 2), 50),
    (side, -(height / 4), 60),
    (-corner - width, -corner - height, 70),
    (-side - width, -(3 * height / 4), 90),
    (-(width / 2), -side - height, 100),
    (-corner - width, corner, 110),
    (-side - width, -(height / 2), 120),
    (-side - width, -(height / 4), 130),
    (-(width / 2), side, 140),
    (-(width / 4), -side - height, 150),
    (-(3 * width / 4), -side - height, 160),
    (-(width / 4), side, 170),
    (-(3 * width / 4), side, 180),
  ]

  offsets.map(((x, y, penalty)) => {
    (left, top) = (town.center.x + x, town.center.y + y)
    box = Rect { left, top, right: left + width, bottom: top + height }
    Candidate { position: Position { boxes: [box] }, penalty }
  })
}
