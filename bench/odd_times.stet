// Times odd maps against an ordinary one with as many names, and fails if one takes far longer.

import labelplacer { Feature, Options, Point, Town }
import ./odd_maps { Recipe }

// These are timed unless the program is given `--all`.
const samples: List<Recipe> = [
  Recipe { rivers: :long },
  Recipe { spread: :column },
  Recipe { spread: :pile },
  Recipe { rivers: :repeated },
  Recipe { has_giants: true },
]

const most_times_as_long = 6

// A busy machine can spoil a measurement, so a map only fails if it's slow every time.
const attempts = 3

fn main() -> u8 {
  recipes = if Env.args().any(arg => arg == "--all") { Recipe.every_kind() } else { samples }
  slow = recipes.first_where(recipe => not is_quick(recipe)) else return 0
  Log.line("too slow: {slow}")
  1
}

// A map that may need the grid is held to that slower search's time, and so is made smaller.
fn is_quick(recipe: Recipe) -> Bool {
  may_need_grid = recipe.has_giants or recipe.spread is :pile or recipe.rivers is :repeated
  (count, unit) = if may_need_grid { (25_000, 10_000) } else { (200_000, 1) }
  odd = recipe.features(count)
  ordinary = Recipe {}.features(count).map(feature => magnified(feature, unit))
  for _ in 0..attempts {
    (taken, usual) = (time_to_place(odd), time_to_place(ordinary))
    Console.print("{recipe}: {taken.ms()} ms, against {usual.ms()} ms")
    if taken <= usual * most_times_as_long { return true }
  }

  false
}

// With few trials, the annealing doesn't hide the rest of the work.
fn time_to_place(features: [Feature]) -> Duration {
  start = Clock.monotonic()
  _ = labelplacer.place(features, Options { trials_per_name: 8 })
  Clock.monotonic() - start
}

fn magnified(feature: Feature, unit: Int) -> Feature {
  :town(town) = feature.shape else panic("an ordinary map has only towns")
  center = Point { x: town.center.x * unit, y: town.center.y * unit }
  Feature {
    ..feature,
    shape: :town(Town { center, radius: town.radius * unit }),
    width: feature.width * unit,
    height: feature.height * unit,
  }
}
