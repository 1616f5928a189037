// All that a layout has to answer to.

import parallel
import ./features { Feature }
import ./geometry { Rect }
import ./given_rules { is_right_verdict }
import ./givens { Verdict, judge }
import ./layout { Label }
import ./reserved { hides }
import ./rules { is_hidden, is_within_limits }

// `hidden` has an item for each feature, and so has `verdicts`, on its given position.
pub type Job {
  pub readonly features: [Feature],
  pub readonly frame: Rect?,
  pub readonly areas: [Rect],
  pub readonly hidden: List<Bool>,
  pub readonly verdicts: List<Verdict>,
}
  claim @hidden.size == @features.size and @verdicts.size == @features.size
  claim every index, feature in @features {
    is_within_limits(feature)
      and @hidden[index] == is_hidden(feature, @areas)
      and is_right_verdict(@verdicts[index], feature, @frame, @areas)
  }

pub fn Job.new(features: [Feature], frame: Rect? = none, areas: [Rect] = []) -> Job {
  proved require every feature in features { is_within_limits(feature) }
  claim result.features == features and result.frame == frame and result.areas == areas

  hidden = parallel.map(features, feature => hides(areas, feature))
  verdicts = parallel.map(features, feature => judge(feature, frame, areas))
  Job { features, frame, areas, hidden, verdicts }
}

// Returns whether there's an area or a usable given position to place the names around.
pub fn Job.is_a_revision(self) -> Bool {
  not @areas.is_empty() or @verdicts.any(verdict => verdict is :usable(_))
}

pub fn Job.is_as_given(self, label: Label) -> Bool {
  claim result == given_rules.is_as_given(label, self)

  @verdicts[label.feature] is :usable(given) and given == label.position
}

pub fn Job.is_a_pin_that_holds(self, label: Label) -> Bool {
  claim result == given_rules.is_a_pin_that_holds(label, self)

  @features[label.feature].is_pinned() and @is_as_given(label)
}
