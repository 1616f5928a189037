// The finished layout, as the caller gets it.

import ./positions { Candidate, Position }

// Features are named by their indexes in the caller's list, and both lists are in that order.
pub data Layout { labels: List<Label>, left_off: List<Size> }

pub data Label { feature: Size, position: Position }

// `choices` has an index in `candidates` for each feature that's placed.
pub fn assemble(choices: [Size?], candidates: [Candidate]) -> Layout {
  claim result.accounts_for(choices.size)

  var labels = List<Label>(), left_off = List<Size>()
  for feature, choice in choices {
    invariant every earlier: Int {
      mentions(labels, left_off, earlier) == if 0 <= earlier < feature { 1 } else { 0 }
    }

    match choice {
      some(index) => labels.push(Label { feature, position: candidates[index].position })
      none => left_off.push(feature)
    }
  }

  Layout { labels, left_off }
}

// Each feature is placed once or reported once, and nothing else is in either list.
pub spec fn Layout.accounts_for(self, feature_count: Int) -> Bool {
  @labels.size + @left_off.size == feature_count
    and every feature in 0..feature_count { mentions(@labels, @left_off, feature) == 1 }
}

spec fn mentions(labels: [Label], left_off: [Size], feature: Int) -> Int {
  labels.count(label => label.feature == feature) + left_off.count(other => other == feature)
}
