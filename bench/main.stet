// Labels the made-up map of 5,000 names with four million trials, checks the layout in the slow and
// obvious way, and says how long the search took.

import labelplacer { Label, Rect }
import ../demo/made_up
import ./fingerprint { fingerprint }

const count = 5000

fn main() {
  features = made_up.country(count, seed: 1).features
  start = Clock.monotonic()
  layout = labelplacer.place(features)
  elapsed = Clock.monotonic() - start

  Console.print("milliseconds {elapsed.ms()}")
  Console.print("placed {layout.labels.size}")
  Console.print("left_off {layout.left_off.size}")
  Console.print("collisions {collisions(layout.labels)}")
  Console.print("repeats {labelplacer.place(features) == layout}")

  // Tests run vector code a lane at a time. This shows that the real instructions agree.
  Console.print("sample {fingerprint(labelplacer.place(made_up.country(120, seed: 1).features))}")
}

fn collisions(labels: [Label]) -> Int {
  var found = 0
  for i, label in labels {
    for earlier in labels[..i] {
      for a in label.position.boxes {
        found += earlier.position.boxes.count(b => not are_apart(a, b))
      }
    }
  }

  found
}

fn are_apart(a: Rect, b: Rect) -> Bool {
  a.right <= b.left or b.right <= a.left or a.bottom <= b.top or b.bottom <= a.top
}
