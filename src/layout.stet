// The finished layout, as the caller gets it.

import ./positions { Choice, Position }
import ./roster { Roster }

// Features are named by their indexes in the caller's list, and both lists are in that order.
pub data Layout { labels: List<Label>, left_off: List<Size> }

pub data Label { feature: Size, position: Position }

// `choices` has the choice of each name in the roster. One that isn't a position leaves the name
// off.
pub fn assemble(feature_count: Size, roster: Roster, choices: [Choice]) -> Layout {
  claim result.accounts_for(feature_count) and result.is_in_order()
  claim every label in result.labels {
    label.feature < min(feature_count, roster.name_of.size)
      and roster.offers(roster.name_of[label.feature], label.position)
  }

  var labels = List<Label>(), left_off = List<Size>()
  labels.reserve(feature_count)
  for feature in 0..feature_count {
    invariant every earlier: Int {
      mentions(labels, left_off, earlier) == if 0 <= earlier < feature { 1 } else { 0 }
    }

    name = roster.name_of[feature]
    if choices[name] >= roster.names[name].count {
      left_off.push(feature)
    } else {
      labels.push(Label { feature, position: roster.position(name, choices[name]) })
    }
  }

  Layout { labels, left_off }
}

// Each feature is placed once or reported once, and nothing else is in either list.
pub spec fn Layout.accounts_for(self, feature_count: Int) -> Bool {
  @labels.size + @left_off.size == feature_count
    and every feature in 0..feature_count { mentions(@labels, @left_off, feature) == 1 }
}

pub spec fn Layout.is_in_order(self) -> Bool {
  (every i in 1..@labels.size { @labels[i - 1].feature <= @labels[i].feature })
    and every i in 1..@left_off.size { @left_off[i - 1] <= @left_off[i] }
}

pub spec fn mentions(labels: [Label], left_off: [Size], feature: Int) -> Int {
  labels.count(label => label.feature == feature) + left_off.count(other => other == feature)
}
