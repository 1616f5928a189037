// Turns a finished map into the start of its revision.

import labelplacer { Feature, Layout }

// A pin that held goes back as a pin. A name that was left off has what it had.
pub fn given_back(features: [Feature], layout: Layout) -> List<Feature> {
  var revised = copy features
  for label in layout.labels {
    placement = label.position.placement()
    edit feature = revised[label.feature]
    if feature.given != :pinned(placement) { feature.given = :kept(placement) }
  }

  revised
}
