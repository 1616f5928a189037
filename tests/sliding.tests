import labelplacer { Feature, Options, place }
import /src/maps { rect, river_along }
import /src/plain_rules { expect_rules }
import ./samples { each_search, level_spine, river, spine_alone, spine_of, town }

const page = rect(0, 0, 400, 200)

test "a short stream's name slides in if all of the stream is on the page or its edge" {
  course = each([(10, 100), (40, 100)], [(0, 100), (30, 100)])
  expect spine_of(place([river(course)], each_search(page)), 0) == level_spine(6, 92)
}

test "a long name slides in beside a short stream that slants" {
  features = [Feature { ..river([(60, 187), (96, 203)], half_width: 2), width: 154 }]
  frame = rect(0, 0, 600, 400)
  layout = place(features, each_search(frame))
  expect layout.left_off.is_empty()
  expect_rules(features, layout, frame)
}

test "a short stream that starts just off the page is left off" {
  expect place([river([(-1, 100), (30, 100)])], each_search(page)).left_off == [0]
}

test "a name slides onto the page if half its width of river is in view" {
  layout = place([river_along([(-500, 100), (each(85, 40), 100)])], Options { frame: page })
  expect layout.left_off.is_empty()
  position = layout.labels[0].position
  expect position.spine == level_spine(6, 92)
  expect position.boxes[0].left == 0 and position.boxes[4].right == 92
  expect spine_alone(river_along([(-500, 100), (39, 100)]), page) is none
}

test "a name slides into a frame that's just wide enough for it" {
  feature = river_along([(-500, 100), (500, 100)])
  expect spine_alone(feature, rect(0, 0, 92, 200)) == level_spine(6, 92)
  expect spine_alone(feature, rect(0, 0, 91, 200)) is none
}

test "a diagonal that's traced pixel by pixel counts at its full length" {
  frame = rect(0, -200, 400, 200)
  steps = each(28, 29)
  feature = river_along(List.filled_by(steps + 2, i => (i - 1, i - 1)))
  expect (spine_alone(feature, frame) is none) == (steps == 28)
}

test "a name that slides keeps clear of water that reaches in from outside the frame" {
  frame = rect(0, 0, 400, 100)
  (x, expected) = each((-9, some(level_spine(6, 82))), (-8, none))
  expect spine_alone(river_along([(x, 30), (x, 100), (60, 100)], half_width: 10), frame) == expected
}

fn river_and_town(river_matters_more: Bool) -> List<Feature> {
  (of_river, of_town) = if river_matters_more { (9, 1) } else { (1, 9) }
  [
    river([(-500, 100), (85, 100)], importance: of_river),
    town(46, 100, importance: of_town, width: 60),
  ]
}

test "a name that slid competes by importance" {
  options = Options { frame: rect(0, 84, 92, 104) }
  layout = place(river_and_town(river_matters_more: true), options)
  expect layout.left_off == [1] and layout.labels[0].position.spine == level_spine(6, 92)
  expect place(river_and_town(river_matters_more: false), options).left_off == [0]
}

test "a name that slid and a town's take opposite banks if there's room" {
  frame = rect(0, 84, 92, 116)
  layout = place(river_and_town(river_matters_more: each(true, false)), Options { frame })
  expect layout.left_off.is_empty()
  expect layout.labels.count(label => label.position.boxes[0].bottom < 100) == 1
  expect layout.labels.count(label => label.position.boxes[0].top > 100) == 1
}

test "a name slides into the frame before areas are looked at" {
  options = Options { frame: page, reserved: [rect(0, 0, 400, 100)] }
  layout = place([river_along([(-500, 100), (85, 100)])], options)
  expect layout.labels[0].position.spine == level_spine(6, 108)
}
