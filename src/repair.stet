// Rebuilds a layout that has failed its audit. Only a bug in the search leads here, so this is
// simple enough to prove, and its time grows with the square of the number of names.

import ./job { Job }
import ./layout { Label, Layout }
import ./positions { Position }
import ./proposals { proposals }
import ./report { unused_positions }
import ./reserved { reserves }
import ./rules { collide, keeps_the_rules }

// Each name has a turn to take its given position, and a later one to take a proposed one.
data Turn { feature: Size, is_given: Bool }

// Places the names in their turns. Each stays where it was, if the rules still allow that.
pub fn repair(broken: Layout, job: Job) -> Layout {
  claim keeps_the_rules(result, job)

  var wanted = Map<Int, Position>()
  for label in broken.labels { wanted[label.feature] = label.position }

  var labels = List<Label>(), left_off = List<Size>()
  var is_settled = List.filled(job.features.size, false)
  for turn in turns(job, broken.labels) {
    feature = turn.feature
    if is_settled[feature] { continue }
    if not turn.is_given {
      match free_position(feature, wanted.get(feature), labels, job) {
        some(position) => labels.push(Label { feature, position })
        none => left_off.push(feature)
      }

      is_settled[feature] = true
    } else if job.verdicts[feature] is :usable(position) and is_free(position, labels) {
      labels.push(Label { feature, position })
      is_settled[feature] = true
    }
  }

  labels.sort_by_int(label => label.feature)
  left_off.sort()
  Layout { labels, left_off, unused: unused_positions(labels, job) }
}

// Pins go first. Then at each importance come the kept positions, the names that had a label, and
// the rest.
fn turns(job: Job, labels: [Label]) -> List<Turn> {
  placed = Set.of(labels.map(label => label.feature))
  var order =
    List.filled_by(2 * job.features.size, i => Turn { feature: i / 2, is_given: i % 2 == 0 })
  order.sort_by(turn => {
    feature = job.features[turn.feature]
    round = if turn.is_given { 0 } else if placed.has(turn.feature) { 1 } else { 2 }
    (not (turn.is_given and feature.is_pinned()), ~feature.importance, round, turn.feature)
  })

  order
}

fn free_position(feature: Size, wanted: read Position?, labels: [Label], job: Job) -> Position? {
  if job.hidden[feature] { return none }
  free = proposals(job.features[feature], job.frame)
    .filter(position => not reserves(job.areas, position) and is_free(position, labels))
  free.min_by(position => (covers_a_kept_position(position, feature, job), wanted != position))
}

fn covers_a_kept_position(position: Position, feature: Size, job: Job) -> Bool {
  for other, verdict in job.verdicts {
    :usable(given) = verdict else continue
    if other != feature and not job.features[other].is_pinned() and position.overlaps(given) {
      return true
    }
  }

  false
}

fn is_free(position: Position, labels: [Label]) -> Bool {
  claim result == every label in labels { not collide(position, label.position) }

  not labels.any(label => position.overlaps(label.position))
}
