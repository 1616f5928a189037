// Labels a made-up country. It prints the map as SVG, and logs the names that were left off.

import labelplacer { Options, Rect }
import ./drawing
import ./made_up

fn main() -> u8 {
  args = Env.args()
  count = if args.size > 0 { args[0].to_int() } else { 400 }
  seed = if args.size > 1 { args[1].to_int() } else { 1 }
  if args.size <= 2 and count is some(names) and 0 <= names <= 1_000_000 and seed is some(number) {
    draw_country(names, number)
    return 0
  }

  Log.line("usage: demo [NAMES [SEED]] > map.svg, with up to 1000000 names")
  2
}

fn draw_country(count: Size, seed: Int) {
  country = made_up.country(count, seed)
  frame = Rect { left: 0, top: 0, right: country.width, bottom: country.height }

  start = Clock.monotonic()
  layout = labelplacer.place(country.features, Options { seed, frame })
  Log.line("placed {layout.labels.size} of {count} names in {Clock.monotonic() - start}")
  if not layout.left_off.is_empty() {
    Log.line("left off: {layout.left_off.map(feature => country.names[feature]).join(", ")}")
  }

  Console.print(drawing.svg(country, layout).text())
}
