import ./features { Feature }
import ./maps { random_map, rect, town_at }
import ./plain { collide }
import ./plain_roster
import ./plain_search { plain_place }
import ./report { unused_positions }

type Small = Int where 0 <= it < 8

fn label_of(boxes: [Rect]) -> Label { Label { feature: 0, position: Position { boxes } } }

const wide = Rect { left: 0, top: 0, right: 100, bottom: 10 }

test "an overlap is found behind boxes that start sooner and miss" {
  below = Rect { left: 1, top: 10, right: 5, bottom: 20 }
  corner = Rect { left: 99, top: 9, right: 120, bottom: 20 }
  expect has_no_overlap([label_of([wide]), label_of([below])])
  expect not has_no_overlap([label_of([corner]), label_of([below]), label_of([wide])])
}

test "a label's own boxes may overlap" { expect has_no_overlap([label_of([wide, wide])]) }

test "the sweep agrees with trying every pair" (shapes: List<List<(Small, Small, Small, Small)>>) {
  labels = shapes.map(shape => label_of(shape.map(((left, top, width, height)) => {
    Rect { left: 3 * left, top: 3 * top, right: 3 * left + width, bottom: 3 * top + height }
  })))

  var is_clear = true
  for i, label in labels {
    for earlier in labels[..i] {
      if collide(label.position.boxes, earlier.position.boxes) { is_clear = false }
    }
  }

  expect has_no_overlap(labels) == is_clear
}

// The specks make a band 16 high, and the post reaches four of those.
test "an overlap is found in any band, and boxes that only touch pass" {
  specks = List.filled_by(100, i => Rect { left: 9, top: i - 50, right: 10, bottom: i - 49 })
  post = Rect { left: 0, top: -20, right: 2, bottom: 20 }
  top = each(-25..25)
  box = Rect { left: 1, top, right: 3, bottom: top + 2 }
  expect has_no_overlap([label_of(specks), label_of([post]), label_of([box])])
    == (top <= -22 or top >= 20)
}

test "a name may give way to its equals, but not to a less important one" {
  var features = List.filled(5, town_at(0, 0))
  layout = plain_place(features, seed: 0, trials: 0)
  expect layout.left_off == [4] and passes(layout, Job(features))

  features[each(0..4)].importance = -1
  expect not passes(layout, Job(features))
}

test "a name that's dropped from a layout is missed" (seed: Int, crowding: u8, dropped: u8) {
  features = random_map(seed, count: 20, side: 256 - Int(crowding))
  var layout = plain_place(features, seed, trials: 8)
  expect passes(layout, Job(features))

  layout.left_off.push(layout.labels.remove(dropped % layout.labels.size).feature)
  expect not passes(layout, Job(features))
}

test "the check of importance agrees with trying every label on every position" (
  seed: Int,
  promoted: Small,
  importance: Small,
) {
  var features = random_map(seed, count: 12, side: 40)
  layout = plain_place(features, seed, trials: 0)
  features[promoted].importance = importance - 4
  model = plain_roster.Roster.new(features)
  is_right = layout.left_off.all(index => {
    name = model.names[index]
    model.candidates[name.first..name.end].all(candidate => layout.labels.any(label => {
      features[label.feature].importance >= name.importance
        and collide(label.position.boxes, candidate.position.boxes)
    }))
  })

  expect passes(layout, Job(features)) == is_right
}

test "a name in an area, or that of a hidden town, is noticed" {
  features = [town_at(0, 0)]
  areas = [each(rect(42, -4, 50, 0), rect(-1, -1, 1, 1))]
  expect not passes(plain_place(features, seed: 0, trials: 0), Job(features, none, areas))
  expect passes(plain_place(features, 0, 0, none, areas), Job(features, none, areas))
}

test "a name that has lost its given position to one with no right to it is noticed" {
  var features: List<Feature> = [town_at(0, 0), town_at(0, 0, importance: each(-1, 0, 1))]
  var layout = plain_place(features, seed: 0, trials: 0)
  (placement, is_pinned) = (layout.labels[1].position.placement(), each(false, true))
  features[0].given = if is_pinned { :pinned(placement) } else { :kept(placement) }
  job = Job(features)
  layout.unused = unused_positions(layout.labels, job)
  expect passes(layout, job) == (not is_pinned and features[1].importance == 1)
}
