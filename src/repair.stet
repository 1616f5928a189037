// Rebuilds a layout that has failed its audit. Only a bug in the search leads here, so this is
// simple enough to prove, and its time grows with the square of the number of names.

import ./given_rules { is_as_given, is_respected }
import ./job { Job }
import ./layout { Label, Layout, mentions }
import ./positions { Position }
import ./proposals { proposals }
import ./report { unused_positions }
import ./reserved { reserves }
import ./rules {
  are_apart, collide, is_allowed, is_crowded_out, is_reserved, keeps_the_rules, suits,
}
import ./tour { tour_of }

// Each name has a turn to take its given position, and a later one to take a proposed one.
data Turn { feature: Size, is_given: Bool }

// Places the names in their turns. Each stays where it was, if the rules still allow that.
pub fn repair(broken: Layout, job: Job) -> Layout {
  claim keeps_the_rules(result, job)

  var wanted = Map<Int, Position>()
  for label in broken.labels { wanted[label.feature] = label.position }

  order = turns(job, broken.labels)
  var labels = List<Label>(), left_off = List<Size>()
  var is_settled = List.filled(job.features.size, false)
  for done, turn in order {
    invariant labels.size + left_off.size == is_settled.count(it => it)
    invariant every other, is_done in is_settled {
      mentions(labels, left_off, other) == Int(is_done)
    }

    invariant are_apart(labels) and every label in labels { is_allowed(label, job) }
    invariant done == order.size or came_before(labels, order[done], job)
    invariant every other in left_off { is_crowded_out(other, labels, job) }
    invariant done == order.size
      or every other in left_off { is_no_later(other, false, order[done], job) }
    invariant every earlier in order[..done] {
      if earlier.is_given {
        is_respected(earlier.feature, labels, job)
      } else {
        is_settled[earlier.feature]
      }
    }

    if is_settled[turn.feature] { continue }
    label = if turn.is_given {
      given_label(turn, labels, job)
    } else {
      proposed_label(turn, wanted.get(turn.feature), labels, job)
    }

    if label is none and turn.is_given { continue }
    if label is some(placed) { labels.push(placed) } else { left_off.push(turn.feature) }
    is_settled[turn.feature] = true
  }

  prove every is_done in is_settled { is_done }
  labels.sort_by_int(label => label.feature)
  left_off.sort()
  Layout { labels, left_off, unused: unused_positions(labels, job) }
}

// Pins go first. Then at each importance come the kept positions, the names that had a label, and
// the rest. Given positions tie by the list, as rules 8 and 9 ask, and the others by the tour.
fn turns(job: Job, labels: [Label]) -> List<Turn> {
  claim every turn in result { turn.feature < job.features.size }
  claim every feature in 0..job.features.size {
    result.has(Turn { feature, is_given: true }) and result.has(Turn { feature, is_given: false })
  }

  claim every i in 1..result.size {
    is_no_later(result[i - 1].feature, result[i - 1].is_given, result[i], job)
  }

  placed = Set.of(labels.map(label => label.feature))
  var order = List<Turn>()
  for feature in tour_of(job.features) {
    order.push(Turn { feature, is_given: true })
    order.push(Turn { feature, is_given: false })
  }

  order.sort_by(turn => {
    feature = job.features[turn.feature]
    round = if turn.is_given { 0 } else if placed.has(turn.feature) { 1 } else { 2 }
    place = if turn.is_given { turn.feature } else { 0 }
    (not (turn.is_given and feature.is_pinned()), ~feature.importance, round, place)
  })

  order
}

// The turn in which a feature takes a position of this kind needn't come after `turn`.
spec fn is_no_later(feature: Int, is_given: Bool, turn: Turn, job: Job) -> Bool {
  mine = job.features.get(feature) else return false
  theirs = job.features.get(turn.feature) else return false
  is_pin = is_given and mine.is_pinned()
  if is_pin != (turn.is_given and theirs.is_pinned()) { return is_pin }
  if mine.importance != theirs.importance { return mine.importance > theirs.importance }
  not turn.is_given or (is_given and feature <= turn.feature)
}

spec fn came_before(labels: [Label], turn: Turn, job: Job) -> Bool {
  every label in labels {
    is_no_later(label.feature, is_as_given(label, job), turn, job)
  }
}

fn given_label(turn: Turn, labels: [Label], job: Job) -> Label? {
  proved require turn.is_given and came_before(labels, turn, job)
  claim match result {
    some(label) =>
      label.feature == turn.feature and is_as_given(label, job) and may_join(label, labels, job)
    none => is_respected(turn.feature, labels, job)
  }

  :usable(position) = job.verdicts[turn.feature] else return none
  if is_free(position, labels) { Label { feature: turn.feature, position } } else { none }
}

fn proposed_label(turn: Turn, wanted: read Position?, labels: [Label], job: Job) -> Label? {
  proved require not turn.is_given and came_before(labels, turn, job)
  claim match result {
    some(label) => label.feature == turn.feature and may_join(label, labels, job)
    none => is_crowded_out(turn.feature, labels, job)
  }

  feature = turn.feature
  if job.hidden[feature] { return none }
  free = proposals(job.features[feature], job.frame)
    .filter(position => not reserves(job.areas, position) and is_free(position, labels))
  best = try free.min_by(it => (covers_a_kept_position(it, feature, job), wanted != it))
  Label { feature, position: best }
}

spec fn may_join(label: Label, labels: [Label], job: Job) -> Bool {
  is_allowed(label, job) and every other in labels { not collide(label.position, other.position) }
}

fn covers_a_kept_position(position: Position, feature: Size, job: Job) -> Bool {
  for other, verdict in job.verdicts {
    :usable(given) = verdict else continue
    if other != feature and not job.features[other].is_pinned() and position.overlaps(given) {
      return true
    }
  }

  false
}

fn is_free(position: Position, labels: [Label]) -> Bool {
  claim result == every label in labels { not collide(position, label.position) }

  not labels.any(label => position.overlaps(label.position))
}
