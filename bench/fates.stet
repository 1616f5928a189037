// Sums up a layout by what became of each feature, so that two orders of a list can be compared.

import labelplacer { Feature, Layout, Position, Reason }

// A name that's left off has no position, and one that isn't in the report has no reason.
pub data Fate { feature: Feature, position: Position? = none, reason: Reason? = none }

// Counts each fate, since features that are alike in every respect may trade theirs.
pub fn fates(features: [Feature], layout: Layout) -> Map<Fate, Int> {
  var listed = features.map(feature => Fate { feature })
  for label in layout.labels { listed[label.feature].position = label.position }
  for entry in layout.unused { listed[entry.feature].reason = entry.reason }

  var counts = Map<Fate, Int>()
  for fate in take listed { counts.increment(fate) }
  counts
}
