import labelplacer { Feature, InvalidFeature, place }
import ./samples { each_search, river }

test "a feature with several flaws is refused for the first of them, in a fixed order" {
  options = each_search()
  (empty, far) = (river([], half_width: -1), [(2_000_000_000, 0)])
  expect place([Feature { ..empty, width: 0 }], options) fails InvalidFeature {
    feature: 0,
    flaw: :label_size,
  }

  expect place([empty], options) fails InvalidFeature { feature: 0, flaw: :empty_course }
  expect place([river(far, half_width: -1)], options) fails InvalidFeature {
    feature: 0,
    flaw: :symbol_size,
  }

  expect place([river(far)], options) fails InvalidFeature { feature: 0, flaw: :coordinate }
}
