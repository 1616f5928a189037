import ./maps { odd_river, random_areas, random_map, rect, river_along, town_at, with_givens }
import ./plain_givens { plain_verdict }
import ./proposals { proposals }

fn verdict_on(river: Feature, points: [(Int, Int)], frame: Rect? = none) -> Verdict {
  judge(
    Feature { ..river, given: :kept(:spine(points.map(((x, y)) => Point { x, y }))) },
    frame,
    [],
  )
}

test "any position that's proposed can be kept" (seed: Int, has_frame: Bool) {
  (river, page) = odd_river(seed)
  frame = if has_frame { page } else { none }
  town = Feature { ..town_at(0, 0), width: river.width, height: river.height }
  for feature in [river, town] {
    for position in proposals(feature, frame) {
      kept = Feature { ..feature, given: :kept(position.placement()) }
      expect judge(kept, frame, []) == :usable(position)
    }
  }
}

test "a verdict is the plain version's" (seed: Int, right: u8?) {
  (frame, areas) = (right.map(edge => rect(20, 30, edge, 200)), random_areas(seed, side: 250))
  for feature in with_givens(random_map(seed, count: 30, side: 250) + [odd_river(seed).0], seed) {
    expect judge(feature, frame, areas) == plain_verdict(feature, frame, areas)
  }
}

test "a spine has 1 to 16 pieces" {
  joints = each(0, 1, 2, 17, 18)
  points = List.filled_by(joints, i => (if i == 0 { 0 } else { 80 + i }, 8))
  expect (verdict_on(river_along([(0, 0), (400, 0)]), points) is :unfit) == not (2 <= joints <= 17)
}

test "a spine's pieces, each rounded down, total from one to three widths" {
  (river, length) = (river_along([(0, 0), (400, 0)]), each(79, 80, 240, 241))
  expect (verdict_on(river, [(0, 8), (0, 8), (length, 8)]) is :unfit) == not (80 <= length <= 240)

  // These pieces are 39.8 and 40.8 long, and then each is 120.9.
  expect verdict_on(river, [(0, 8), (39, 16), (79, 8)]) is :unfit
  expect verdict_on(river, [(0, 8), (120, 23), (240, 8)]) is :usable(_)
}

test "an upright spine reads upward, and a loop doesn't read at all" {
  river = river_along([(0, 0), (0, 400)])
  expect verdict_on(river, [(8, 90), (8, 10)]) is :usable(_)
  expect verdict_on(river, [(8, 10), (8, 90)]) is :unfit
  expect verdict_on(river, [(8, 90), (8, 10), (8, 90)]) is :unfit
}

test "a name in the frame is out of bounds if its feature is wholly outside" {
  (river, top) = (river_along([(-500, 0), (500, 0)]), each(0, 1))
  frame = rect(-9, top, 200, 200)
  expect (verdict_on(river, [(10, 8), (90, 8)], frame) is :out_of_bounds) == (top == 1)

  town = Feature { ..town_at(0, 0), given: :pinned(:box(rect(3, 3, 43, 15))) }
  expect (judge(town, frame, []) is :out_of_bounds) == (top == 1)
}

test "a position may have any numbers" {
  edges = [
    Int.min_value(),
    -1_007_000_000,
    -1_000_000_000,
    1_003_000_000,
    1_006_000_000,
    1_007_000_000,
    Int.max_value(),
  ]
  (a, b, far) = (each(edges), each(edges), 1_000_000_000)
  shape = each(town_at(far, far), river_along([(-far, -far), (far, far)], 1_000_000)).shape
  placement: Placement = each(
    :box(rect(a, a, b, b)),
    :spine([Point { x: a, y: a }, Point { x: b, y: b }]),
    :spine([Point { x: a, y: far }, Point { x: b, y: far }]),
  )

  feature = Feature { shape, width: 1_000_000, height: 1_000_000, given: :pinned(placement) }
  expect judge(feature, none, []) == plain_verdict(feature, none, [])
}
