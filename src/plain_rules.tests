// The rules in NOTES.md, checked in the slow and obvious way.

import ./features { Feature }
import ./geometry { Rect }
import ./layout { Layout }
import ./measures { distance_between }
import ./plain { collide }
import ./plain_roster
import ./positions { Position }

pub fn expect_rules(features: [Feature], layout: Layout, frame: Rect? = none, areas: [Rect] = []) {
  for i, label in layout.labels {
    expect_beside_its_river(label.position, features[label.feature])
    expect not collide(label.position.boxes, areas)
    for earlier in layout.labels[..i] {
      expect not collide(label.position.boxes, earlier.position.boxes)
    }
  }

  placed = layout.labels.map(label => label.feature)
  expect placed.is_sorted() and layout.left_off.is_sorted()
  expect (placed + layout.left_off).sorted() == List.filled_by(features.size, index => index)

  roster = plain_roster.Roster.new(features, frame, areas)
  for label in layout.labels {
    name = roster.names[label.feature]
    expect roster.candidates[name.first..name.end].any(own => own.position == label.position)
  }

  for feature in layout.left_off {
    name = roster.names[feature]
    for candidate in roster.candidates[name.first..name.end] {
      expect layout.labels.any(label => {
        features[label.feature].importance >= features[feature].importance
          and collide(label.position.boxes, candidate.position.boxes)
      })
    }
  }
}

// The floats are good to far less than `error`, even at the ends of the range.
pub fn expect_beside_its_river(position: Position, feature: Feature) {
  :river(river) = feature.shape else return
  spine = position.spine else panic("a river's name has a spine")
  (height, error) = (F64(feature.height), 0.00001)
  from_the_bank = distance_between(spine, river.course) - F64(river.half_width)
  expect height / 2.0 - 1.0 - error <= from_the_bank <= 2.0 * height + 2.0 + error
}

// No name has a better-looking position free.
pub fn expect_best_positions(
  features: [Feature],
  layout: Layout,
  frame: Rect? = none,
  areas: [Rect] = [],
) {
  roster = plain_roster.Roster.new(features, frame, areas)
  for label in layout.labels {
    name = roster.names[label.feature]
    free = roster.candidates[name.first..name.end].filter(candidate => {
      layout.labels.all(
        other => other == label or not collide(other.position.boxes, candidate.position.boxes)
      )
    })

    least = free.map(candidate => candidate.penalty).min()
    expect free.any(
      candidate => candidate.position == label.position and candidate.penalty == least
    )
  }
}
