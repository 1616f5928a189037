// The areas that names are kept off, such as a legend. Their edges may be any Ints, so they're only
// compared.

import ./features { Feature }
import ./geometry { Rect }
import ./positions { Position }
import ./rules { is_hidden, is_reserved }

pub fn hides(areas: [Rect], feature: Feature) -> Bool {
  claim result == is_hidden(feature, areas)

  :town(town) = feature.shape else return false
  (x, y) = (town.center.x, town.center.y)
  areas.any(area => (area.left < x) & (x < area.right) & (area.top < y) & (y < area.bottom))
}

pub fn reserves(areas: [Rect], position: Position) -> Bool {
  claim result == is_reserved(position, areas)

  position.boxes.any(box => areas.any(area => box.overlaps(area)))
}
