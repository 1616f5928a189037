// Rebuilds a layout that has failed its audit. Only a bug in the search leads here, so this is
// simple enough to prove, and its time grows with the square of the number of names.

import ./features { Feature }
import ./job { Job }
import ./layout { Label, Layout, mentions }
import ./positions { Position }
import ./proposals { proposals }
import ./reserved { reserves }
import ./rules { are_apart, avoids_the_areas, collide, is_crowded_out, keeps_the_rules, suits }

// Places the names from the most important down. Each stays where it was, if that's still free.
pub fn repair(broken: Layout, job: Job) -> Layout {
  claim keeps_the_rules(result, job)

  (features, frame) = (job.features, job.frame)
  var wanted = Map<Int, Position>()
  for label in broken.labels { wanted[label.feature] = label.position }

  order = by_importance(features, broken.labels)
  var labels = List<Label>(), left_off = List<Size>()
  for done, index in order {
    invariant labels.size + left_off.size == done
    invariant every other: Int {
      mentions(labels, left_off, other) == order[..done].count(each => each == other)
    }

    invariant every label in labels {
      order[..done].has(label.feature)
        and avoids_the_areas(label, job)
        and suits(label.position, features[label.feature], frame)
    }

    invariant every other in left_off { is_crowded_out(other, labels, job) }

    // Whatever is in this name's way came earlier, so it's at least as important.
    prove every label in labels {
      features[label.feature].importance >= features[index].importance
    }

    open = proposals(features[index], frame)
      .filter(position => not job.hidden[index] and not reserves(job.areas, position))
    match free_position(open, wanted.get(index), labels) {
      some(position) => labels.push(Label { feature: index, position })
      none => left_off.push(index)
    }
  }

  labels.sort_by_int(label => label.feature)
  left_off.sort()
  Layout { labels, left_off }
}

// Of names that are equally important, those that had a label go first.
fn by_importance(features: [Feature], labels: [Label]) -> List<Size> {
  claim result.size == features.size and every index in result { index < features.size }
  claim every index in 0..features.size { result.count(each => each == index) == 1 }
  claim every j in 0..result.size {
    every i in 0..j {
      features[result[i]].importance >= features[result[j]].importance
    }
  }

  placed = Set.of(labels.map(label => label.feature))
  var order = List.filled_by(features.size, index => Size(index))
  order.sort_by(index => (~features[index].importance, not placed.has(index)))
  order
}

fn free_position(positions: [Position], wanted: read Position?, labels: [Label]) -> Position? {
  claim match result {
    some(free) => positions.has(free) and is_free(free, labels)
    none => every position in positions { not is_free(position, labels) }
  }

  if wanted is some(position) and positions.has(position) and is_free(position, labels) {
    return position
  }

  positions.first_where(position => is_free(position, labels))
}

fn is_free(position: Position, labels: [Label]) -> Bool {
  claim result == every label in labels { not collide(position, label.position) }

  not labels.any(label => position.overlaps(label.position))
}
