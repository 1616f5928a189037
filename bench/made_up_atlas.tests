import labelplacer { Options, place }
import ../src/plain_search { grid_place }

test "a sheet that's cut into four legs gets the plain search's layout" {
  set_time_limit(120s)
  made = sheet(1600, seed: 2)
  layout = place(made.features, Options { seed: 3, trials_per_name: 43, frame: made.frame })
  expect layout == grid_place(made.features, seed: 3, trials: 43, frame: made.frame)
}
