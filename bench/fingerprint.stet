// Sums up a layout in one number, so that two builds can be compared.

import labelplacer { Layout }

pub fn fingerprint(layout: Layout) -> Int {
  var hash = 0
  for label in layout.labels {
    for box in label.position.boxes {
      for number in [label.feature, box.left, box.top, box.right, box.bottom] {
        hash = (hash * 1_000_003 + number).floor_mod(1_000_000_007)
      }
    }
  }

  hash
}
