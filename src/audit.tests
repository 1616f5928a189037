import ./plain { collide }
import ./positions { Position }

type Small = Int where 0 <= it < 8

fn label_of(boxes: [Rect]) -> Label { Label { feature: 0, position: Position { boxes } } }

const wide = Rect { left: 0, top: 0, right: 100, bottom: 10 }

test "an overlap is found behind boxes that start sooner and miss" {
  below = Rect { left: 1, top: 10, right: 5, bottom: 20 }
  corner = Rect { left: 99, top: 9, right: 120, bottom: 20 }
  expect has_no_overlap([label_of([wide]), label_of([below])])
  expect not has_no_overlap([label_of([corner]), label_of([below]), label_of([wide])])
}

test "a label's own boxes may overlap" { expect has_no_overlap([label_of([wide, wide])]) }

test "the sweep agrees with trying every pair" (shapes: List<List<(Small, Small, Small, Small)>>) {
  labels = shapes.map(shape => label_of(shape.map(((left, top, width, height)) => {
    Rect { left: 3 * left, top: 3 * top, right: 3 * left + width, bottom: 3 * top + height }
  })))

  var is_clear = true
  for i, label in labels {
    for earlier in labels[..i] {
      if collide(label.position.boxes, earlier.position.boxes) { is_clear = false }
    }
  }

  expect has_no_overlap(labels) == is_clear
}
