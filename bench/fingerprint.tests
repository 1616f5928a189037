import ../demo/made_up
import ../src/plain_search { plain_place }

// test/full_size.sh expects the same number of the built program. A change to the search or to the
// positions changes both.
test "the plain board gives the sample map its recorded layout" {
  set_time_limit(120s)
  layout = plain_place(made_up.country(120, seed: 1).features, seed: 0, trials: 800)
  expect fingerprint(layout) == 167_377_834
}
