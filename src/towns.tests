import ./maps { AnyCoordinate, AnySize }
import ./plain { Candidate }
import ./plain_towns
import ./positions { Position, max_style_penalty }

fn town_candidates(town: Town, width: Int, height: Int) -> List<Candidate> {
  Spot.all.map(spot => Candidate {
    position: Position { boxes: [spot.box(town.radius, width, height).moved(town.center)] },
    penalty: spot.penalty,
  })
}

test "the best position is above and to the right" {
  best = town_candidates(Town { center: Point { x: 100, y: 50 }, radius: 2 }, 40, 12)[0]
  expect best.penalty == 0
  expect best.position.boxes == [Rect { left: 103, top: 35, right: 143, bottom: 47 }]
}

test "the sixteen positions all differ" {
  proposed = town_candidates(Town { center: Point { x: 0, y: 0 } }, 40, 12)
  expect Set.of(proposed.map(candidate => candidate.position.boxes[0])).size == 16
}

test "each box has the size that was asked for, and is near the dot but clear of it" (
  x: AnyCoordinate,
  y: AnyCoordinate,
  dot: AnySize,
  width: AnySize,
  height: AnySize,
) {
  radius = dot - 1
  for candidate in town_candidates(Town { center: Point { x, y }, radius }, width, height) {
    [box] = candidate.position.boxes else panic("a town's name has one box")
    expect box.width() == width and box.height() == height
    expect 0 <= candidate.penalty <= max_style_penalty

    distance_squared =
      (x.clamp(box.left, box.right) - x).pow(2) + (y.clamp(box.top, box.bottom) - y).pow(2)
    expect radius.pow(2) < distance_squared <= (radius + radius / 50 + height / 5 + 3).pow(2)
  }
}

test "the positions are those that were written out by hand" (
  x: AnyCoordinate,
  y: AnyCoordinate,
  dot: AnySize,
  width: AnySize,
  height: AnySize,
) {
  town = Town { center: Point { x, y }, radius: dot - 1 }
  expect town_candidates(town, width, height) == plain_towns.town_candidates(town, width, height)
}
