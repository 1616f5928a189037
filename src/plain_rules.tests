// The rules in NOTES.md, checked in the slow and obvious way.

import ./features { Feature }
import ./geometry { Rect }
import ./givens { Verdict }
import ./layout { Label, Layout, Unused }
import ./measures { distance_between, distance_to_name }
import ./plain { collide }
import ./plain_framing { fits }
import ./plain_givens { plain_verdict }
import ./plain_roster
import ./positions { Position }

pub fn expect_rules(features: [Feature], layout: Layout, frame: Rect? = none, areas: [Rect] = []) {
  for i, label in layout.labels {
    expect_beside_its_river(label.position, features[label.feature])
    expect not collide(label.position.boxes, areas)
    if frame is some(page) { expect label.position.boxes.all(box => fits(box, page)) }
    for earlier in layout.labels[..i] {
      expect not collide(label.position.boxes, earlier.position.boxes)
    }
  }

  placed = layout.labels.map(label => label.feature)
  expect placed.is_sorted() and layout.left_off.is_sorted()
  expect (placed + layout.left_off).sorted() == List.filled_by(features.size, index => index)

  verdicts = features.map(feature => plain_verdict(feature, frame, areas))
  pins = pins_that_hold(features, verdicts)
  expect_given_positions(features, layout, verdicts, pins)

  roster = plain_roster.Roster.new(features, frame, areas)
  kept = kept_positions(features, verdicts)
  for label in layout.labels {
    if verdicts[label.feature] == :usable(label.position) { continue }
    name = roster.names[label.feature]
    candidates = roster.candidates[name.first..name.end]
    expect candidates.any(own => own.position == label.position)
    if meets_another(label.position, label.feature, kept) {
      expect candidates.all(own => {
        meets_another(own.position, label.feature, kept)
          or meets_another(own.position, label.feature, layout.labels)
      })
    }
  }

  for feature in layout.left_off {
    name = roster.names[feature]
    for candidate in roster.candidates[name.first..name.end] {
      expect layout.labels.any(label => {
        (features[label.feature].importance >= features[feature].importance or pins.has(label))
          and collide(label.position.boxes, candidate.position.boxes)
      })
    }
  }
}

pub fn pins_that_hold(features: [Feature], verdicts: [Verdict]) -> List<Label> {
  var pins = List<Label>()
  for feature in List
      .filled_by(features.size, i => Size(i))
      .sorted_by(i => ~features[i].importance) {
    :usable(position) = verdicts[feature] else continue
    if features[feature].given is some(:pinned(_)) and not meets_another(position, feature, pins) {
      pins.push(Label { feature, position })
    }
  }

  pins
}

// Returns all that are usable, whether or not they're used.
pub fn kept_positions(features: [Feature], verdicts: [Verdict]) -> List<Label> {
  var kept = List<Label>()
  for feature, verdict in verdicts {
    if verdict is :usable(position) and features[feature].given is some(:kept(_)) {
      kept.push(Label { feature, position })
    }
  }

  kept
}

pub fn meets_another(position: Position, feature: Size, labels: [Label]) -> Bool {
  labels.any(label => label.feature != feature and collide(label.position.boxes, position.boxes))
}

// Rules 8 to 10.
fn expect_given_positions(features: [Feature], layout: Layout, verdicts: [Verdict], pins: [Label]) {
  var report = List<Unused>()
  for feature, verdict in verdicts {
    if verdict is :unfit { report.push(Unused { feature, reason: :unfit }) }
    if verdict is :out_of_bounds { report.push(Unused { feature, reason: :out_of_bounds }) }
    :usable(position) = verdict else continue
    stays = layout.labels.has(Label { feature, position })
    if not stays { report.push(Unused { feature, reason: :displaced }) }
    if features[feature].given is some(:pinned(_)) {
      expect stays == pins.has(Label { feature, position })
    } else if not stays {
      expect layout.labels.any(other => {
        (mine, theirs) = (features[feature].importance, features[other.feature].importance)
        is_earlier_and_kept =
          other.feature < feature and verdicts[other.feature] == :usable(other.position)
        collide(other.position.boxes, position.boxes)
          and (pins.has(other) or theirs > mine or (theirs == mine and is_earlier_and_kept))
      })
    }
  }

  expect layout.unused == report
}

// The floats are good to far less than `error`, even at the ends of the range.
pub fn expect_beside_its_river(position: Position, feature: Feature) {
  :river(river) = feature.shape else return
  spine = position.spine else panic("a river's name has a spine")
  (height, error) = (F64(feature.height), 0.00001)
  from_the_bank = distance_between(spine, river.course) - F64(river.half_width)
  expect height / 2.0 - 1.0 - error <= from_the_bank <= 2.0 * height + 2.0 + error
}

// Checks what the search promises, and a repair doesn't.
pub fn expect_settled(
  features: [Feature],
  layout: Layout,
  frame: Rect? = none,
  areas: [Rect] = [],
) {
  roster = plain_roster.Roster.new(features, frame, areas)
  verdicts = features.map(feature => plain_verdict(feature, frame, areas))
  expect_best_positions(features, layout, roster, verdicts)
  expect_no_lost_room(features, layout, roster, verdicts)
}

// No name is left off that would fit if one other stepped aside.
fn expect_no_lost_room(
  features: [Feature],
  layout: Layout,
  roster: plain_roster.Roster,
  verdicts: [Verdict],
) {
  given = pins_that_hold(features, verdicts) + kept_positions(features, verdicts)
  allowed = List.filled_by(features.size, feature => {
    roster.candidates[roster.names[feature].first..roster.names[feature].end]
      .map(candidate => candidate.position)
      .filter(position => not meets_another(position, feature, given))
  })

  for entrant in layout.left_off {
    firm =
      layout.labels.filter(it => features[it.feature].importance >= features[entrant].importance)
    for position in allowed[entrant] {
      [mover] = firm.filter(it => collide(it.position.boxes, position.boxes))[..] else continue
      if verdicts[mover.feature] == :usable(mover.position) { continue }
      for aside in allowed[mover.feature] {
        expect collide(aside.boxes, position.boxes) or meets_another(aside, mover.feature, firm)
      }
    }
  }
}

// No name has a better-looking position free, unless it's in its given position or would have to
// start covering a kept one. In particular, none is in another's river if a clean position is free.
fn expect_best_positions(
  features: [Feature],
  layout: Layout,
  roster: plain_roster.Roster,
  verdicts: [Verdict],
) {
  kept = kept_positions(features, verdicts)
  for label in layout.labels {
    if verdicts[label.feature] == :usable(label.position) { continue }
    name = roster.names[label.feature]
    is_clear = not meets_another(label.position, label.feature, kept)
    free = roster.candidates[name.first..name.end].filter(candidate => {
      if is_clear and meets_another(candidate.position, label.feature, kept) { return false }
      layout.labels.all(
        other => other == label or not collide(other.position.boxes, candidate.position.boxes)
      )
    })

    least = free.map(candidate => candidate.penalty).min()
    expect free.any(
      candidate => candidate.position == label.position and candidate.penalty == least
    )

    if is_wet(label.position, label.feature, features) {
      expect not free.any(own => is_clean(own.position, label.feature, features))
    }
  }
}

// Rounding may decide this near a bank, so a position there is neither wet nor clean.
const doubt = 2.0

// These two go by true distances, and not by the penalties.
fn is_wet(position: Position, own: Size, features: [Feature]) -> Bool {
  for index, feature in features {
    :river(river) = feature.shape else continue
    if index == own { continue }
    distance = distance_to_name(river.course, position, features[own].height)
    if distance == 0.0 or distance < F64(river.half_width) - doubt { return true }
  }

  false
}

fn is_clean(position: Position, own: Size, features: [Feature]) -> Bool {
  for index, feature in features {
    (points, least) = match feature.shape {
      :town(town) => ([town.center].list(), F64(max(town.radius, 1)))
      :river(river) => (copy river.course, F64(river.half_width) + doubt)
    }

    if index != own and distance_to_name(points, position, features[own].height) < least {
      return false
    }
  }

  true
}
