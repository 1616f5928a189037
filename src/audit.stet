// The last check of a layout. It knows nothing of the grid or the search, so a bug in those can't
// put one name over another without being noticed.

import ./geometry { Rect }
import ./layout { Label }

// No box of one label overlaps a box of another.
pub spec fn are_apart(labels: [Label]) -> Bool {
  every i in 0..labels.size {
    every j in 0..labels.size {
      every a in labels[i].position.boxes {
        every b in labels[j].position.boxes { i == j or not a.overlaps(b) }
      }
    }
  }
}

data LabeledBox { label: Int, box: Rect }

pub fn has_no_overlap(labels: [Label]) -> Bool {
  claim if result { are_apart(labels) }

  sweep(labeled_boxes(labels).sorted_by(item => item.box.left))
}

fn labeled_boxes(labels: [Label]) -> List<LabeledBox> {
  claim every label in 0..labels.size {
    every box in labels[label].position.boxes { result.has(LabeledBox { label, box }) }
  }

  var items = List<LabeledBox>()
  for index, label in labels {
    items.append(label.position.boxes.map(box => LabeledBox { label: index, box }))
  }

  items
}

// Goes from left to right, and compares each box with those that start before it ends.
fn sweep(items: [LabeledBox]) -> Bool {
  proved require every j in 0..items.size {
    every i in 0..j { items[i].box.left <= items[j].box.left }
  }

  claim if result {
    every a in items {
      every b in items { not clash(a, b) }
    }
  }

  for i, item in items {
    // Each box that's been passed is clear of all the later ones, even those that it skipped.
    invariant every done in 0..i {
      every j in done..items.size { not clash(items[done], items[j]) }
    }

    for j in i + 1..items.size {
      if items[j].box.left >= item.box.right { break }
      if clash(item, items[j]) { return false }
    }
  }

  true
}

fn clash(a: LabeledBox, b: LabeledBox) -> Bool { a.label != b.label and a.box.overlaps(b.box) }
