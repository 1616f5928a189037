// Labels an atlas of twenty sheets of 5,000 names, and then a wall map of 50,000. The layouts'
// fingerprints go to standard output, and the times to standard error.

import labelplacer { Options }
import ./fingerprint { fingerprint }
import ./made_up_atlas

fn main() {
  var sheets = 0s
  for seed in 1..=20 { sheets += label(5000, seed) }
  wall_map = label(50_000, seed: 21)
  Log.line("the sheets took {sheets.ms()} ms, and the wall map {wall_map.ms()} ms")
}

fn label(count: Size, seed: Int) -> Duration {
  sheet = made_up_atlas.sheet(count, seed)
  start = Clock.monotonic()
  layout = labelplacer.place(sheet.features, Options { seed, frame: sheet.frame })
  elapsed = Clock.monotonic() - start

  Console.print("map {seed}: {layout.left_off.size} of {count} left off, {fingerprint(layout)}")
  elapsed
}
