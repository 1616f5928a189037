import random
import /bench/fates { fates }
import ./audit
import ./geometry { Rect }
import ./maps { random_areas, random_map, town_at, with_givens, with_lookalikes }
import ./plain_rules { expect_rules }
import ./plain_search { plain_place }

test "names that were dropped, repeated or put anywhere end up keeping the rules" (
  seed: Int,
  crowding: u8,
  right: u8?,
) {
  features = random_map(seed, count: 20, side: 256 - Int(crowding))
  var rng = random.new(seed), broken = Layout { labels: [], left_off: [] }
  for _ in 0..20 {
    feature = rng.below(20)
    positions = proposals(features[if rng.below(5) == 0 { 0 } else { feature }], none)
    broken.labels.push(Label { feature, position: positions[rng.below(positions.size)] })
  }

  frame = right.map(edge => Rect { left: 20, top: 30, right: edge, bottom: 200 })
  expect_rules(features, repair(broken, Job(features, frame)), frame)
}

test "a layout that keeps the rules is left as it is" (seed: Int, crowding: u8) {
  features = random_map(seed, count: 20, side: 256 - Int(crowding))
  layout = plain_place(features, seed, trials: 16)
  expect repair(layout, Job(features)) == layout
}

test "of two names in one place, the less important moves" {
  features = [town_at(0, 0), town_at(0, 0, importance: 1)]
  position = proposals(features[0], none)[5]
  labels: List<Label> = [Label { feature: 0, position }, Label { feature: 1, position }]
  repaired = repair(Layout { labels, left_off: [] }, Job(features))
  expect repaired.labels.map(label => label.position) == [proposals(features[0], none)[0], position]
}

test "a layout that ignores what was given and reserved is repaired" (seed: Int, crowding: u8) {
  side = 256 - Int(crowding)
  fresh = random_map(seed, count: 20, side)
  (features, areas) = (with_givens(fresh, seed), random_areas(seed, side))
  job = Job(features, none, areas)
  repaired = repair(plain_place(fresh, seed, trials: 0), job)
  expect_rules(features, repaired, none, areas)
  expect audit.passes(repaired, job)
}

test "a repair is the same in any order" (seed: Int, crowding: u8) {
  features = with_lookalikes(random_map(seed, count: 12, side: 256 - Int(crowding)), 8, seed)
  var rng = random.new(seed), other = copy features
  rng.shuffle(edit other)

  // The search ignored this frame, so many names have to move.
  frame = Rect { left: 20, top: 30, right: 150, bottom: 200 }
  expect fates(other, repair(plain_place(other, seed, trials: 0), Job(other, frame)))
    == fates(features, repair(plain_place(features, seed, trials: 0), Job(features, frame)))
}
