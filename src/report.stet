// Lists the given positions that a layout didn't use.

import ./given_rules { is_reported, uses_given }
import ./job { Job }
import ./layout { Label, Unused }

// It goes by the finished labels, so it can't miss a name that the search moved.
pub fn unused_positions(labels: [Label], job: Job) -> List<Unused> {
  claim is_reported(result, labels, job)

  used = used_positions(labels, job)
  var unused = List<Unused>()
  for feature, verdict in job.verdicts {
    match verdict {
      :not_given => {}
      :unfit => unused.push(Unused { feature, reason: :unfit })
      :out_of_bounds => unused.push(Unused { feature, reason: :out_of_bounds })
      :usable(_) => if not used[feature] { unused.push(Unused { feature, reason: :displaced }) }
    }
  }

  unused
}

fn used_positions(labels: [Label], job: Job) -> List<Bool> {
  claim result.size == job.features.size
  claim every feature, is_used in result { is_used == uses_given(feature, labels, job) }

  var used = List.filled(job.features.size, false)
  for label in labels {
    if job.is_as_given(label) { used[label.feature] = true }
  }

  used
}
