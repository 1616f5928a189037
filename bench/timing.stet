// Times the placing of one map.

import labelplacer { Feature, Options, place }

pub fn time_to_place(features: [Feature], options: Options) -> Duration {
  start = Clock.monotonic()
  _ = place(features, options)
  Clock.monotonic() - start
}
