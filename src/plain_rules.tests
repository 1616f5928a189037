// The rules in NOTES.md, checked in the slow and obvious way.

import ./features { Feature }
import ./geometry { Rect }
import ./layout { Layout }
import ./plain { collide }
import ./plain_roster

pub fn expect_rules(features: [Feature], layout: Layout, frame: Rect? = none) {
  for i, label in layout.labels {
    for earlier in layout.labels[..i] {
      expect not collide(label.position.boxes, earlier.position.boxes)
    }
  }

  placed = layout.labels.map(label => label.feature)
  expect placed.is_sorted() and layout.left_off.is_sorted()
  expect (placed + layout.left_off).sorted() == List.filled_by(features.size, index => index)

  roster = plain_roster.Roster.new(features, frame)
  for label in layout.labels {
    name = roster.names[label.feature]
    expect roster.candidates[name.first..name.end].any(own => own.position == label.position)
  }

  for feature in layout.left_off {
    name = roster.names[feature]
    for candidate in roster.candidates[name.first..name.end] {
      expect layout.labels.any(label => {
        features[label.feature].importance >= features[feature].importance
          and collide(label.position.boxes, candidate.position.boxes)
      })
    }
  }
}

// No name has a better-looking position free.
pub fn expect_best_positions(features: [Feature], layout: Layout, frame: Rect? = none) {
  roster = plain_roster.Roster.new(features, frame)
  for label in layout.labels {
    name = roster.names[label.feature]
    free = roster.candidates[name.first..name.end].filter(candidate => {
      layout.labels.all(
        other => other == label or not collide(other.position.boxes, candidate.position.boxes)
      )
    })

    least = free.map(candidate => candidate.penalty).min()
    expect free.any(
      candidate => candidate.position == label.position and candidate.penalty == least
    )
  }
}
