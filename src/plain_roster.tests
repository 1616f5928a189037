// The plain version of roster.stet, which keeps a list of boxes for each position of each name.

import ./board { Footprint }
import ./features { Feature, Shape }
import ./geometry { Point, Rect }
import ./plain { Candidate, collide }
import ./plain_framing { fits, is_hidden, visible_part }
import ./plain_ink { Ink }
import ./plain_rivers
import ./plain_towns { town_candidates }

const least_worth = 1000
const worth_range = 3000

// `names` is in the order of the features. A candidate's index is also its footprint's.
// `tour` is the order in which the search visits them.
pub data Roster { names: List<Name>, candidates: List<Candidate>, tour: List<Size> }

// `worth` is what leaving the name off costs. Its candidates are `candidates[first..end]`.
pub data Name { importance: Int, worth: u16, first: Size = 0, end: Size = 0 }

// The features must have been validated.
pub fn Roster.new(features: [Feature], frame: Rect? = none, areas: [Rect] = []) -> Roster {
  importances = features.map(feature => feature.importance).sorted()
  ink = Ink.new(features)

  var tour = List.filled_by(features.size, index => Size(index))
  tour.sort_by(index => (location(features[index].shape).z_order(), numbers_of(features[index])))

  var candidates = List<Candidate>()
  var names = features.map(feature => Name {
    importance: feature.importance,
    worth: worth(feature.importance, importances),
  })

  for index in tour {
    feature = features[index]
    names[index].first = candidates.size
    proposed = propose(feature, frame)
      .filter(it => not is_hidden(feature, areas) and not collide(it.position.boxes, areas))
    nearby = ink.within(bounds_of(proposed))
    for candidate in take proposed {
      penalty = candidate.penalty + nearby.penalty(index, candidate.position, feature.height)
      candidates.push(Candidate { ..candidate, penalty })
    }

    names[index].end = candidates.size
  }

  Roster { names, candidates, tour }
}

fn bounds_of(candidates: [Candidate]) -> Rect {
  boxes = candidates.flat_map(candidate => candidate.position.boxes)
  var bounds = boxes.first() else Rect { left: 0, top: 0, right: 0, bottom: 0 }
  for box in boxes { bounds = bounds.union(box) }
  bounds
}

fn location(shape: Shape) -> Point {
  match shape {
    :town(town) => town.center
    :river(river) => river.course[river.course.size / 2]
  }
}

// Spells out all of a feature. A course ends with a number that's below any coordinate.
fn numbers_of(feature: Feature) -> List<Int> {
  var numbers: List<Int> = [feature.importance, feature.width, feature.height]
  match feature.shape {
    :town(town) => numbers.extend([0, town.radius, town.center.x, town.center.y])
    :river(river) => {
      numbers.extend([1, river.half_width])
      for point in river.course { numbers.extend([point.x, point.y]) }
      numbers.push(Int.min_value())
    }
  }

  some(:kept(placement) | :pinned(placement)) = feature.given else return numbers
  numbers.push(Int(feature.given is some(:pinned(_))))
  match placement {
    :box(box) => numbers.extend([0, box.left, box.top, box.right, box.bottom])
    :spine(spine) => {
      numbers.push(1)
      for joint in spine { numbers.extend([joint.x, joint.y]) }
    }
  }

  numbers
}

fn propose(feature: Feature, frame: Rect?) -> List<Candidate> {
  (width, height) = (feature.width, feature.height)
  page = frame else return around(feature.shape, width, height)
  shape = visible_part(feature.shape, page) else return []
  if feature.shape is :river(river) and shape is :river(part) {
    return plain_rivers.framed_candidates(river, part, width, height, page)
  }

  var proposed = around(shape, width, height)
  proposed.retain(candidate => candidate.position.boxes.all(box => fits(box, page)))
  proposed
}

fn around(shape: Shape, width: Int, height: Int) -> List<Candidate> {
  match shape {
    :town(town) => town_candidates(town, width, height)
    :river(river) => plain_rivers.candidates(river, river, width, height)
  }
}

// Worth goes by rank, so that importance can be on any scale, from a class to a population.
fn worth(importance: Int, sorted_importances: [Int]) -> u16 {
  outranked = sorted_importances.partition_point(other => other < importance)
  u16(least_worth + worth_range * outranked / sorted_importances.size)
}

pub fn Roster.footprints(self) -> List<Footprint> {
  var footprints = List<Footprint>()
  for feature in @tour {
    name = @names[feature]
    for index in name.first..name.end {
      footprints.push(Footprint {
        name: feature,
        worth: name.worth,
        boxes: @candidates[index].position.boxes,
      })
    }
  }

  footprints
}
