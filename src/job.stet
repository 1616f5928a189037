// All that a layout has to answer to.

import parallel
import ./features { Feature }
import ./geometry { Rect }
import ./reserved { hides }
import ./rules { is_hidden, is_within_limits }

// `hidden` has an item for each feature.
pub type Job {
  pub readonly features: [Feature],
  pub readonly frame: Rect?,
  pub readonly areas: [Rect],
  pub readonly hidden: List<Bool>,
}
  claim @hidden.size == @features.size
  claim every index, feature in @features {
    is_within_limits(feature) and @hidden[index] == is_hidden(feature, @areas)
  }

pub fn Job.new(features: [Feature], frame: Rect? = none, areas: [Rect] = []) -> Job {
  proved require every feature in features { is_within_limits(feature) }
  claim result.features == features and result.frame == frame and result.areas == areas

  Job { features, frame, areas, hidden: parallel.map(features, feature => hides(areas, feature)) }
}
