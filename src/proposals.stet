// The positions that are proposed for one feature's name, before those in reserved areas are
// dropped. The roster has them in a packed form.

import ./features { Feature, Side }
import ./framing { view_of }
import ./geometry { Rect }
import ./positions { Position }
import ./rivers
import ./rules { is_in_view, is_inside, is_within_limits, suits }
import ./spines { Spines }
import ./towns { Spot }

pub fn proposals(feature: Feature, frame: Rect?) -> List<Position> {
  proved require is_within_limits(feature)
  claim every position in result { suits(position, feature, frame) }
  claim if frame is none { result.size > 0 }

  // A town that's in view misses no spot that fits the frame.
  claim if feature.shape is :town(town) and is_in_view(town.center, frame) {
    every spot in Spot.all {
      box = spot.box(town.radius, feature.width, feature.height).moved(town.center)
      if is_inside(box, frame) { result.any(position => position.boxes == [box]) }
    }
  }

  :town(town) = feature.shape else {
    spines = river_positions(feature, frame)
    return List.filled_by(spines.count(), position => spines.position(position))
  }

  var positions = List<Position>()
  for spot in Spot.all {
    box = spot.box(town.radius, feature.width, feature.height).moved(town.center)
    if frame is some(page) and not (page.reaches(town.center) and page.contains(box)) { continue }
    positions.push(Position { boxes: [box] })
  }

  positions
}

pub fn river_positions(feature: Feature, frame: Rect?) -> Spines {
  claim feature.shape is :river(river) and result.serve(river, feature.width, feature.height, frame)
  claim if frame is none { result.count() > 0 }

  :river(river) = feature.shape else panic("the feature is a river")
  (width, height) = (Side(feature.width), Side(feature.height))
  view = view_of(river, frame) else return Spines.new(pieces: 1, height, capacity: 0)
  rivers.candidates(river, view, width, height, frame)
}
