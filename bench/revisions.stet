// Gives finished sheets back, and fails if a name moves or a revision takes over twice as long.

import labelplacer { Feature, Options, Rect, place }
import ./given_back { given_back }
import ./made_up_atlas
import ./timing { time_to_place }

fn main() {
  for count in [5000, 50_000] {
    sheet = made_up_atlas.sheet(count, seed: 21)
    (fresh, options) = (sheet.features, Options { frame: sheet.frame })
    layout = place(fresh, options)
    kept = given_back(fresh, layout)
    check("another seed", place(kept, Options { ..options, seed: 9 }) == layout)
    check("no trials", place(kept, Options { ..options, trials_per_name: 0 }) == layout)
    mirrored = place(kept.reversed(), options).labels
      .reversed()
      .map(it => (count - 1 - it.feature, it.position))
    check("reversed", mirrored == layout.labels.map(it => (Int(it.feature), it.position)))
    grown = place(kept + [Feature { ..fresh[1], importance: -1 }], options)
    check("a village added", grown.labels.filter(it => it.feature < count) == layout.labels)

    reserved = List.filled_by(100, i => {
      (left, top) = (sheet.frame.right * (i % 10) / 10, sheet.frame.bottom * (i / 10) / 10)
      Rect { left, top, right: left + 90, bottom: top + 60 }
    })

    with_areas = Options { ..options, reserved }
    for step in [1, 2, 1000] {
      revised = List.filled_by(count, i => if i % step == 0 { kept[i] } else { fresh[i] })

      // A busy machine can spoil a measurement, so the two take turns, and each keeps its best.
      var taken = 1h, usual = 1h
      for _ in 0..5 {
        taken = min(taken, time_to_place(revised, with_areas))
        usual = min(usual, time_to_place(fresh, options))
      }

      check(
        "1 in {step} of {count} kept: {taken.ms()} ms, against {usual.ms()} ms",
        taken <= usual * 2,
      )
    }
  }
}

fn check(title: Str, holds: Bool) {
  Console.print(title)
  if not holds { panic("that check failed") }
}
