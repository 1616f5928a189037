// Places a crowded sheet and then a revision of it, and fails if reordering the list changes what
// becomes of a feature. It prints the layouts' fingerprints, so that runs can be compared.

import labelplacer { Feature, Layout, Options, Rect, place }
import random
import ./fates { fates }
import ./fingerprint { fingerprint }
import ./given_back { given_back }
import ./made_up_atlas

fn main() {
  sheet = made_up_atlas.sheet(5000, seed: 2)
  fresh = in_four_classes(sheet.features)
  towns = made_up_atlas.sheet(5000, seed: 3).features.filter(it => it.shape is :town(_))
  added = in_four_classes(towns[..200])
  legend = Rect { left: 500, top: 500, right: 900, bottom: 800 }
  for (seed, trials_per_name) in [(0, 800), (1, 800), (0, 0), (1, 0)] {
    options = Options { seed, trials_per_name, frame: sheet.frame }
    layout = same_in_any_order(fresh, options)
    revised = given_back(fresh, layout) + copy added
    revision = same_in_any_order(revised, Options { ..options, reserved: [legend] })
    if not revision.unused.any(entry => entry.reason is :displaced) {
      panic("the sheet is too empty to show anything")
    }
  }
}

// Every tenth town also takes the dot of the one before it.
fn in_four_classes(features: [Feature]) -> List<Feature> {
  List.filled_by(features.size, index => {
    shape = features[if index % 10 == 5 { index - 1 } else { index }].shape
    Feature { ..features[index], shape, importance: features[index].importance % 4 }
  })
}

// Returns the layout of the list as it's given.
fn same_in_any_order(features: [Feature], options: Options) -> Layout {
  layout = place(features, options)
  var rng = random.new(options.seed), other = features.reversed()
  for _ in 0..3 {
    if fates(other, place(other, options)) != fates(features, layout) {
      panic("the order changed the map")
    }

    rng.shuffle(edit other)
  }

  Console.print(
    "{layout.left_off.size} left off, {layout.unused.size} unused, {fingerprint(layout)}"
  )
  layout
}
