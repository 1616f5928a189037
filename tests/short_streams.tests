import labelplacer { Feature, place }
import /src/maps { rect }
import /src/plain_rules { expect_rules }
import ./samples { each_search, level_spine, river, spine_of }

const page = rect(0, 0, 400, 200)

test "a short stream's name slides in if all of the stream is on the page or its edge" {
  course = each([(10, 100), (40, 100)], [(0, 100), (30, 100)])
  expect spine_of(place([river(course)], each_search(page)), 0) == level_spine(6, 92)
}

test "a long name slides in beside a short stream that slants" {
  features = [Feature { ..river([(60, 187), (96, 203)], half_width: 2), width: 154 }]
  frame = rect(0, 0, 600, 400)
  layout = place(features, each_search(frame))
  expect layout.left_off.is_empty()
  expect_rules(features, layout, frame)
}

test "a short stream that starts just off the page is left off" {
  expect place([river([(-1, 100), (30, 100)])], each_search(page)).left_off == [0]
}
