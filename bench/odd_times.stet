// Times odd maps against an ordinary one with as many names, and fails if one takes far longer.

import labelplacer { Feature, Options }
import ./magnified { magnified }
import ./odd_maps { Recipe, traced_rivers }
import ./timing { time_to_place }

// These are timed unless the program is given `--all`.
const samples: List<Recipe> = [
  Recipe { rivers: :long },
  Recipe { spread: :column },
  Recipe { spread: :pile },
  Recipe { rivers: :repeated },
  Recipe { has_giants: true },
]

const most_times_as_long = 6

// A busy machine can spoil a measurement, so a map only fails if it's slow every time.
const attempts = 3

fn main() -> u8 {
  recipes = if Env.args().any(arg => arg == "--all") { Recipe.every_kind() } else { samples }
  are_quick = recipes.all(recipe => is_quick(recipe))
    and keeps_up("traced rivers", traced_rivers(400, points: 10_000), Recipe {}.features(200_000))
  if are_quick { 0 } else { 1 }
}

// A map that may need the grid is held to that slower search's time, and so is made smaller.
fn is_quick(recipe: Recipe) -> Bool {
  may_need_grid = recipe.has_giants or recipe.spread is :pile or recipe.rivers is :repeated
  (count, unit) = if may_need_grid { (25_000, 10_000) } else { (200_000, 1) }
  ordinary = Recipe {}.features(count).map(feature => magnified(feature, unit))
  keeps_up("{recipe}", recipe.features(count), ordinary)
}

fn keeps_up(title: Str, odd: [Feature], ordinary: [Feature]) -> Bool {
  // With few trials, the annealing doesn't hide the rest of the work.
  options = Options { trials_per_name: 8 }
  for _ in 0..attempts {
    (taken, usual) = (time_to_place(odd, options), time_to_place(ordinary, options))
    Console.print("{title}: {taken.ms()} ms, against {usual.ms()} ms")
    if taken <= usual * most_times_as_long { return true }
  }

  Log.line("too slow: {title}")
  false
}
