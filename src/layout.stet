// The finished layout, as the caller gets it.

import ./given_rules { is_as_given, is_reported }
import ./job { Job }
import ./positions { Position, Whereabouts }
import ./report { unused_positions }
import ./roster { Roster }

// Features are named by their indexes in the caller's list, and all the lists are in that order.
pub data Layout { labels: List<Label>, left_off: List<Size>, unused: List<Unused> = [] }

pub data Label { feature: Size, position: Position }

// A feature whose given position wasn't used. It's also either in `labels` or in `left_off`.
pub data Unused { feature: Size, reason: Reason }

pub type Reason = unfit | out_of_bounds | displaced

// `outcome` has where each of the roster's names is. The search isn't proved, so a name that it put
// in a position or a home that doesn't exist is left off, for the audit to judge.
pub fn assemble(job: Job, roster: Roster, outcome: [Whereabouts]) -> Layout {
  claim result.accounts_for(job.features.size) and result.is_in_order()
  claim is_reported(result.unused, result.labels, job)
  claim every label in result.labels {
    label.feature < min(job.features.size, roster.name_of.size)
      and (is_as_given(label, job) or roster.offers(roster.name_of[label.feature], label.position))
  }

  var labels = List<Label>(), left_off = List<Size>()
  labels.reserve(job.features.size)
  for feature in 0..job.features.size {
    invariant every earlier: Int {
      mentions(labels, left_off, earlier) == if 0 <= earlier < feature { 1 } else { 0 }
    }

    name = roster.name_of[feature]
    match outcome[name] {
      :at_home if job.verdicts[feature] is :usable(position) =>
        labels.push(Label { feature, position })
      :in_position(index) if index < roster.names[name].count =>
        labels.push(Label { feature, position: roster.position(name, index) })
      else => left_off.push(feature)
    }
  }

  unused = unused_positions(labels, job)
  Layout { labels, left_off, unused }
}

// Each feature is placed once or reported once, and nothing else is in either list.
pub spec fn Layout.accounts_for(self, feature_count: Int) -> Bool {
  @labels.size + @left_off.size == feature_count
    and every feature in 0..feature_count { mentions(@labels, @left_off, feature) == 1 }
}

pub spec fn Layout.is_in_order(self) -> Bool {
  (every i in 1..@labels.size { @labels[i - 1].feature <= @labels[i].feature })
    and every i in 1..@left_off.size { @left_off[i - 1] <= @left_off[i] }
}

pub spec fn mentions(labels: [Label], left_off: [Size], feature: Int) -> Int {
  labels.count(label => label.feature == feature) + left_off.count(other => other == feature)
}
