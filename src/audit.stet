// The last check of a layout. Its proof assumes nothing of the search, so a bug there can't put one
// name over another, or move or leave off the wrong one, without being noticed.

import parallel
import ./box_tree { BoxTree }
import ./geometry { Point, Rect }
import ./given_rules { is_reported, is_respected }
import ./job { Job }
import ./layout { Label, Layout }
import ./packed { pack_around }
import ./positions { Position }
import ./proposals { proposals }
import ./reserved { reserves }
import ./rules { are_apart, avoids_the_areas, is_crowded_out, is_fair }

pub fn passes(layout: Layout, job: Job) -> Bool {
  claim if result and is_reported(layout.unused, layout.labels, job) {
    every index in 0..job.features.size { is_respected(index, layout.labels, job) }
  }

  claim if result {
    are_apart(layout.labels) and is_fair(layout, job) and every label in layout.labels {
      label.feature >= job.features.size or avoids_the_areas(label, job)
    }
  }

  (is_clear, is_right) = parallel.both_complete(
    () => has_no_overlap(layout.labels) and has_none_in_an_area(layout.labels, job),
    () => has_no_unfair_loss(layout, job),
  )

  is_clear and is_right
}

fn has_none_in_an_area(labels: [Label], job: Job) -> Bool {
  claim if result {
    every label in labels {
      label.feature >= job.features.size or avoids_the_areas(label, job)
    }
  }

  if job.areas.is_empty() { return true }
  checks = parallel.map(labels, label => {
    job.is_as_given(label) or not (job.hidden[label.feature] or reserves(job.areas, label.position))
  })

  checks.all(is_right => is_right)
}

// The tree only suggests which labels to look at, so the proof doesn't rely on it.
fn has_no_unfair_loss(layout: Layout, job: Job) -> Bool {
  claim if result { is_fair(layout, job) }
  claim if result {
    every entry in layout.unused { is_respected(entry.feature, layout.labels, job) }
  }

  if layout.left_off.is_empty() and layout.unused.is_empty() { return true }
  bounds = layout.labels.map(label => pack_around(label.position.boxes))
  tree = BoxTree.new(bounds.size, index => bounds[index])
  gaps = parallel.map(layout.left_off, index => has_no_place(index, layout.labels, job, tree))
  moves = parallel.map(layout.unused, entry => had_to_move(entry.feature, layout.labels, job, tree))
  gaps.all(is_right => is_right) and moves.all(is_right => is_right)
}

fn has_no_place(index: Size, labels: [Label], job: Job, tree: BoxTree) -> Bool {
  claim if result { is_crowded_out(index, labels, job) }

  if job.hidden[index] { return true }
  feature = job.features[index]

  // A few labels block most of a name's positions, so those that have blocked one are tried first.
  var blockers = List<Size>()
  for position in proposals(feature, job.frame) {
    if blockers.any(found => blocks(labels[found], position, feature.importance, job)) { continue }
    near = tree.all_in(pack_around(position.boxes))
    match near.first_where(found => blocks(labels[found], position, feature.importance, job)) {
      some(found) => blockers.push(found)
      none => if not reserves(job.areas, position) { return false }
    }
  }

  true
}

fn blocks(label: Label, position: Position, importance: Int, job: Job) -> Bool {
  position.overlaps(label.position)
    and (job.features[label.feature].importance >= importance or job.is_a_pin_that_holds(label))
}

fn had_to_move(index: Size, labels: [Label], job: Job, tree: BoxTree) -> Bool {
  claim if result { is_respected(index, labels, job) }

  :usable(given) = job.verdicts[index] else return true
  tree.all_in(pack_around(given.boxes)).any(found => {
    may_displace(labels[found], index, job) and given.overlaps(labels[found].position)
  })
}

fn may_displace(label: Label, index: Size, job: Job) -> Bool {
  claim result == given_rules.may_displace(label, index, job)

  (own, other) = (job.features[index], job.features[label.feature])
  is_pin = job.is_a_pin_that_holds(label)
  if is_pin != own.is_pinned() { return is_pin }
  if other.importance != own.importance { return other.importance > own.importance }
  label.feature < index and job.is_as_given(label)
}

data LabeledBox { label: Int, box: Rect }

fn has_no_overlap(labels: [Label]) -> Bool {
  claim if result { are_apart(labels) }

  var items = side_by_side(labeled_boxes(labels))
  items.sort_by_int(item => item.box.left)
  sweep(items)
}

fn labeled_boxes(labels: [Label]) -> List<LabeledBox> {
  claim every label in 0..labels.size {
    every box in labels[label].position.boxes { result.has(LabeledBox { label, box }) }
  }

  var items = List<LabeledBox>()
  for index, label in labels {
    items.append(label.position.boxes.map(box => LabeledBox { label: index, box }))
  }

  items
}

// A band is this many average boxes high, so that few boxes are in more than one.
const boxes_per_band = 16

// A label's edges fit 32 bits, so boxes in different bands never meet.
const band_spacing = 1 << 32

// The sweep compares a box with all those above and below it. So this cuts the map into level bands
// and lays them side by side, with a whole copy of a box in each band that it reaches.
fn side_by_side(items: [LabeledBox]) -> List<LabeledBox> {
  claim if are_clear(result) { are_clear(items) }

  height = max(boxes_per_band * items.sum(item => item.box.height()) / max(items.size, 1), 1)
  var copies = List<LabeledBox>()
  for done, item in items {
    invariant every earlier in items[..done] { earlier.is_copied_to(copies, height) }

    for band in item.box.top.floor_div(height)..item.box.bottom.floor_div(height) + 1 {
      copies.push(item.in_band(band))
    }
  }

  prove every a in items {
    every b in items { not (are_clear(copies) and clash(a, b)) }
  } by {
    copies_clash_too(a, b, copies, height)
  }

  copies
}

fn LabeledBox.in_band(self, band: Int) -> LabeledBox {
  LabeledBox { label: @label, box: @box.moved(Point { x: band * band_spacing, y: 0 }) }
}

spec fn LabeledBox.is_copied_to(self, copies: [LabeledBox], height: Int) -> Bool {
  height >= 1 and every band in @box.top.floor_div(height)..@box.bottom.floor_div(height) + 1 {
    copies.has(@in_band(band))
  }
}

// Two boxes that overlap are both in the band where the lower one starts.
proof fn copies_clash_too(a: LabeledBox, b: LabeledBox, copies: [LabeledBox], height: Int) {
  require a.is_copied_to(copies, height), b.is_copied_to(copies, height)
  claim if clash(a, b) { not are_clear(copies) }

  if clash(a, b) {
    band = max(a.box.top, b.box.top).floor_div(height)
    prove a.box.top.floor_div(height) <= band <= a.box.bottom.floor_div(height)
    prove b.box.top.floor_div(height) <= band <= b.box.bottom.floor_div(height)
  }
}

// Goes from left to right, and compares each box with those that start before it ends.
fn sweep(items: [LabeledBox]) -> Bool {
  proved require every j in 0..items.size {
    every i in 0..j { items[i].box.left <= items[j].box.left }
  }

  claim if result { are_clear(items) }

  parallel.filled_by(items.size, i => is_clear_of_later(items, i)).all(is_clear => is_clear)
}

// The box is clear of all the later ones, even those that this skips.
fn is_clear_of_later(items: [LabeledBox], i: Size) -> Bool {
  require i < items.size
  proved require every j in 0..items.size {
    every earlier in 0..j { items[earlier].box.left <= items[j].box.left }
  }

  claim if result {
    every j in i..items.size { not clash(items[i], items[j]) }
  }

  item = items[i]
  for other in items[i + 1..] {
    if other.box.left >= item.box.right { break }

    // Nearly all are above or below it, and one branch is enough to pass those.
    is_level = (other.box.top < item.box.bottom) & (item.box.top < other.box.bottom)
    if is_level and clash(item, other) { return false }
  }

  true
}

spec fn are_clear(items: [LabeledBox]) -> Bool {
  every a in items {
    every b in items { not clash(a, b) }
  }
}

fn clash(a: LabeledBox, b: LabeledBox) -> Bool { a.label != b.label and a.box.overlaps(b.box) }
