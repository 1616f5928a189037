import labelplacer { Options, place }
import ../src/audit
import ../src/job { Job }
import ../src/plain_search { plain_place }

test "every kind of odd map gets the plain search's layout, and needs no repair" {
  set_time_limit(120s)
  features = each(Recipe.every_kind()).features(100)
  layout = place(features, Options { trials_per_name: 8 })
  expect layout == plain_place(features, seed: 0, trials: 8)
  expect audit.passes(layout, Job(features))
}
