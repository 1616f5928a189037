// Redraws a feature in finer units.

import labelplacer { Feature, Point, River, Shape, Town }

pub fn magnified(feature: Feature, zoom: Int) -> Feature {
  shape: Shape = match feature.shape {
    :town(town) => :town(Town { center: scaled(town.center, zoom), radius: town.radius * zoom })
    :river(river) => :river(River {
      course: river.course.map(point => scaled(point, zoom)),
      half_width: river.half_width * zoom,
    })
  }

  Feature { ..feature, shape, width: feature.width * zoom, height: feature.height * zoom }
}

fn scaled(point: Point, zoom: Int) -> Point { Point { x: point.x * zoom, y: point.y * zoom } }
