// A name's *home* is its usable given position.

import ./box_tree { BoxTree, ShownBoxes }
import ./geometry { Rect }
import ./job { Job }
import ./packed { PackedBox, pack, pack_around }
import ./roster { Roster }
import ./zones { Zone }

pub data Home { name: u32, boxes: [Rect], bounds: PackedBox, is_pinned: Bool }

// Returns the pins and then the kept positions, each by importance and then in the features' order.
// Rules 8 and 9 ask for that order, which only decides anything between two homes that overlap.
pub fn homes_of(job: Job, roster: Roster) -> List<Home> {
  var homes = List<Home>()
  for feature, verdict in job.verdicts {
    :usable(position) = verdict else continue
    homes.push(Home {
      name: roster.name_of[feature],
      boxes: position.boxes,
      bounds: pack_around(position.boxes),
      is_pinned: job.features[feature].is_pinned(),
    })
  }

  homes.sort_by_int(
    home => -(Int(home.is_pinned) * roster.names.size + roster.names[home.name].rank)
  )
  homes
}

// Each name in turn takes its home, unless that overlaps one that's taken. Returns whether each of
// the roster's names is then at home.
pub fn move_in(homes: [Home], roster: Roster) -> List<Bool> {
  var is_home = List.filled(roster.names.size, false)
  var taken = ShownBoxes.new(homes.map(home => home.bounds))
  for index, home in homes {
    is_blocked = home.boxes.any(box => {
      taken.any_in(pack(box), other => homes[other].boxes.any(theirs => box.overlaps(theirs)))
    })

    if is_blocked { continue }
    taken.show(index)
    is_home[home.name] = true
  }

  is_home
}

pub fn clear_of_pins(kept: [Home], pins: [Home]) -> List<Home> {
  zones = zones_of(pins)
  tree = BoxTree.new(zones.size, index => zones[index].box)
  kept.filter(home => not home.boxes.any(box => tree.any_in(pack(box), _ => true)))
}

pub fn zones_of(homes: [Home]) -> List<Zone> {
  var zones = List<Zone>()
  for home in homes {
    for box in home.boxes { zones.push(Zone { box: pack(box), owner: home.name }) }
  }

  zones
}
