import random
import ./geometry { Rect }
import ./packed { nowhere, pack }
import ./plain { collide }

fn box_of(shape: (i8, i8, u8, u8)) -> Rect {
  (left, top, width, height) = shape
  Rect { left, top, right: Int(left) + width + 1, bottom: Int(top) + height + 1 }
}

fn expect_found(boxes: [Rect?], area: Rect) {
  tree = BoxTree.new(boxes.size, index => boxes[index].map(box => pack(box)) else nowhere)
  var finder = Finder.new(), offers = List.filled(boxes.size, 0)
  for index in finder.find(tree, pack(area)) { offers[index] += 1 }
  expect offers == boxes.map(box => Int(box is some(it) and collide([it], [area])))
}

test "the tree offers just the boxes that overlap, once each" (
  shapes: List<(i8, i8, u8, u8)?>,
  asked: (i8, i8, u8, u8),
) {
  expect_found(shapes.map(shape => shape.map(box_of)), box_of(asked))
}

test "so does a tree of several levels, whether its last nodes are full or not" {
  var rng = random.new(1)
  spread = each(100, 1_000_000_000)
  boxes = List<Rect?>.filled_by(each(16, 17, 256, 257, 4097), _ => {
    (left, top) = (rng.between(-spread, spread), rng.between(-spread, spread))
    Rect { left, top, right: left + rng.between(1, 50), bottom: top + rng.between(1, 50) }
  })

  expect_found(boxes, Rect { left: -spread / 2, top: 0, right: spread, bottom: spread })
}
