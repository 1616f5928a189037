// The last check of a layout. It knows nothing of the grid or the search, so a bug in those can't
// put one name over another without being noticed.

import parallel
import ./geometry { Rect }
import ./layout { Label }

// No box of one label overlaps a box of another.
pub spec fn are_apart(labels: [Label]) -> Bool {
  every i in 0..labels.size {
    every j in 0..labels.size {
      every a in labels[i].position.boxes {
        every b in labels[j].position.boxes { i == j or not a.overlaps(b) }
      }
    }
  }
}

data LabeledBox { label: Int, box: Rect }

pub fn has_no_overlap(labels: [Label]) -> Bool {
  claim if result { are_apart(labels) }

  var items = labeled_boxes(labels)
  items.sort_by_int(item => item.box.left)
  sweep(items)
}

fn labeled_boxes(labels: [Label]) -> List<LabeledBox> {
  claim every label in 0..labels.size {
    every box in labels[label].position.boxes { result.has(LabeledBox { label, box }) }
  }

  var items = List<LabeledBox>()
  for index, label in labels {
    items.append(label.position.boxes.map(box => LabeledBox { label: index, box }))
  }

  items
}

// Goes from left to right, and compares each box with those that start before it ends.
fn sweep(items: [LabeledBox]) -> Bool {
  proved require every j in 0..items.size {
    every i in 0..j { items[i].box.left <= items[j].box.left }
  }

  claim if result {
    every a in items {
      every b in items { not clash(a, b) }
    }
  }

  parallel.filled_by(items.size, i => is_clear_of_later(items, i)).all(is_clear => is_clear)
}

// The box is clear of all the later ones, even those that this skips.
fn is_clear_of_later(items: [LabeledBox], i: Size) -> Bool {
  require i < items.size
  proved require every j in 0..items.size {
    every earlier in 0..j { items[earlier].box.left <= items[j].box.left }
  }

  claim if result {
    every j in i..items.size { not clash(items[i], items[j]) }
  }

  item = items[i]
  for other in items[i + 1..] {
    if other.box.left >= item.box.right { break }

    // Nearly all are above or below it, and one branch is enough to pass those.
    is_level = (other.box.top < item.box.bottom) & (item.box.top < other.box.bottom)
    if is_level and clash(item, other) { return false }
  }

  true
}

fn clash(a: LabeledBox, b: LabeledBox) -> Bool { a.label != b.label and a.box.overlaps(b.box) }
