import ./plain { collide }

fn box_of(shape: (i8, i8, u8, u8)) -> Rect {
  (left, top, width, height) = shape
  Rect { left, top, right: Int(left) + width, bottom: Int(top) + height }
}

test "the tree offers just the boxes that overlap, once each" (
  shapes: List<(i8, i8, u8, u8)>,
  asked: (i8, i8, u8, u8),
) {
  boxes = shapes.map(box_of)
  tree = BoxTree.new(boxes)
  area = box_of(asked)

  var offers = List.filled(boxes.size, 0)
  expect not tree.any_in(area, index => {
    offers[index] += 1
    false
  })

  expect offers == boxes.map(box => Int(collide([box], [area])))
  expect tree.any_in(area, _ => true) == collide(boxes, [area])
}
