import random
import ./geometry { Rect }
import ./packed { nowhere, pack }
import ./plain { collide }

fn box_of(shape: (i8, i8, u8, u8)) -> Rect {
  (left, top, width, height) = shape
  Rect { left, top, right: Int(left) + width + 1, bottom: Int(top) + height + 1 }
}

fn expect_found(boxes: [Rect?], areas: [Rect?]) {
  packed = boxes.map(box => box.map(it => pack(it)) else nowhere)
  tree = BoxTree.new(boxes.size, index => packed[index])
  var visited = 0
  tree.search(
    index => packed[index],
    areas.map(area => area.map(it => pack(it)) else nowhere),
    boxes.size,
    (i, hits) => {
      var expected = List<u32>()
      for index, box in boxes {
        if box is some(it) and areas[i] is some(area) and collide([it], [area]) {
          expected.push(u32(index))
        }
      }

      expect i == visited and hits is some(listed) and listed == expected

      var offers = List<u32>()
      asked = areas[i].map(it => pack(it)) else nowhere
      expect not tree.any_in(asked, index => {
        offers.push(u32(index))
        false
      })

      expect offers.sorted() == expected and tree.any_in(asked, _ => true) != expected.is_empty()
      visited += 1
    },
  )

  expect visited == areas.size
}

test "the tree offers just the boxes that overlap, once each" (
  shapes: List<(i8, i8, u8, u8)?>,
  asked: List<(i8, i8, u8, u8)?>,
) {
  expect_found(shapes.map(shape => shape.map(box_of)), asked.map(shape => shape.map(box_of)))
}

test "a tree of several levels offers just the boxes that overlap, however full it is" {
  var rng = random.new(1)
  spread = each(100, 1_000_000_000)
  boxes = List<Rect?>.filled_by(each(16, 17, 256, 257, 4097), _ => {
    (left, top) = (rng.between(-spread, spread), rng.between(-spread, spread))
    Rect { left, top, right: left + rng.between(1, 50), bottom: top + rng.between(1, 50) }
  })

  var areas = copy boxes.first_items(40)
  areas.push(Rect { left: -spread / 2, top: 0, right: spread, bottom: spread })
  expect_found(boxes, areas)
}

test "a search finds just the boxes that are shown at the moment" {
  var rng = random.new(1)
  boxes = List.filled_by(each(1, 16, 17, 257, 4097), _ => {
    box_of((i8(rng.below(100)), i8(rng.below(100)), 40, 40))
  })

  var tree = ShownBoxes.new(boxes.map(box => pack(box))), shown = List<Size>()
  for _ in 0..200 {
    index = if rng.below(3) == 0 and rng.choice(shown) is some(it) {
      it
    } else {
      rng.below(boxes.size)
    }

    if shown.find(index) is some(at) {
      tree.hide(shown.remove(at))
    } else {
      tree.show(index)
      shown.push(index)
    }

    var found = List<Size>()
    _ = tree.any_in(pack(boxes[index]), other => {
      found.push(other)
      false
    })

    expect found.sorted() == shown.filter(other => collide([boxes[other]], [boxes[index]])).sorted()
  }

  expect tree.all_near(0).size == boxes.count(box => collide([box], [boxes[0]]))
}
