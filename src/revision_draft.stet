// A draft in which a kept name may be at home, rather than in one of the roster's positions.

import ./box_tree { ShownBoxes }
import ./draft { Draft, Obstacle, Watchlist }
import ./homes { Home }
import ./packed { Boxes, PackedBox, each_bit, first_bits, pack }
import ./positions { Choice, Whereabouts }
import ./roster { Roster }

// A name's positions that aren't `open` overlap a pin or an area. Pins aren't otherwise here. Those
// that are `clear` are open, and overlap no other name's kept position.
//
// The tree has a *leaf* for each of the `kept` homes, then one around all of a town's positions or
// for each of a river's, from `first_leaf[name]`. It shows those that have their `owners` in them.
pub type RevisionDraft {
  roster: read Roster,
  kept: [Home],
  open: [u64],
  clear: [u64],
  outcome: List<Whereabouts>,
  home_of: List<u32?>,
  first_leaf: List<u32>,
  owners: List<u32>,
  leaves: ShownBoxes,
  disturbed: List<Bool>,
}

// `kept` is in order of precedence, and clear of the pins. In `outcome`, no names may overlap, and
// each that's in one of the roster's positions must be content there, and clear of the others'
// homes.
pub fn RevisionDraft.new(
  roster: Roster,
  kept: [Home],
  open: [u64],
  clear: [u64],
  take outcome: List<Whereabouts>,
) -> RevisionDraft {
  var home_of = List<u32?>.filled(roster.names.size, none), first_leaf = List<u32>()
  for leaf, home in kept { home_of[home.name] = u32(leaf) }

  var bounds = kept.map(home => home.bounds), owners = kept.map(home => home.name)
  for index, name in roster.names {
    first_leaf.push(u32(bounds.size))
    if name.is_river {
      bounds.extend(roster.rivers[name.shape].bounds)
    } else {
      bounds.push(name.town_bounds(roster.stencils))
    }

    owners.grow_to(bounds.size, u32(index))
  }

  disturbed = outcome.map(whereabouts => whereabouts is not :in_position(_))
  leaves = ShownBoxes.new(bounds)
  var draft = RevisionDraft {
    roster,
    kept,
    open,
    clear,
    outcome,
    home_of,
    first_leaf,
    owners,
    leaves,
    disturbed,
  }

  for name in 0..open.size {
    if draft.leaf_of(name) is some(leaf) { draft.leaves.show(leaf) }
  }

  draft
}

pub RevisionDraft is Draft {
  fn whereabouts(self, name: Size) -> Whereabouts { @outcome[name] }

  fn put(edit self, name: Size, position: Choice) { @move(name, :in_position(position)) }

  fn leave_off(edit self, name: Size) { @move(name, :left_off) }

  fn find_obstacles(self, name: Size, positions: u64, edit found: List<Obstacle>) {
    (entry, wanted) = (@roster.names[name], positions & @open[name])
    found.clear()

    // A name can't push out its equal, so it stands for the pins and areas itself.
    found.push(Obstacle { name: u32(name), positions: positions & ~wanted })
    if entry.is_river {
      each_bit(wanted, position => {
        @each_in_the_way(name, @roster.rivers[entry.shape].boxes(position), (other, _) => {
          found.push(Obstacle { name: other, positions: u64(1) << position })
        })
      })
    } else if wanted != 0 {
      boxes = @roster.stencils[entry.shape].boxes_at(entry.x, entry.y)
      @each_in_the_way(name, boxes, (other, hits) => {
        found.push(Obstacle { name: other, positions: hits & wanted })
      })
    }
  }

  fn is_disturbed(self, name: Size) -> Bool { @disturbed[name] and @outcome[name] is not :at_home }

  fn calm(edit self, name: Size, _watched: Watchlist) { @disturbed[name] = false }

  fn spoken_for(self, name: Size) -> u64 { first_bits(@roster.names[name].count) & ~@clear[name] }

  fn go_home(edit self, name: Size) -> Bool {
    home = @home_of[name] else return false
    var boxes = Boxes {}, others = List<u32>()
    for piece, box in @kept[home].boxes { boxes.set(piece, pack(box)) }
    @each_in_the_way(name, boxes, (other, _) => others.push(other))
    for other in others {
      if @roster.names[other].rank > @roster.names[name].rank { return false }
      if @leaf_of(other) is some(leaf) and leaf < home { return false }
    }

    for other in others { @move(other, :left_off) }
    @move(name, :at_home)
    true
  }
}

fn RevisionDraft.move(edit self, name: Size, to: Whereabouts) {
  if @leaf_of(name) is some(leaf) {
    for near in @leaves.all_near(leaf) { @disturbed[@owners[near]] = true }
    @leaves.hide(leaf)
  }

  @outcome[name] = to
  if @leaf_of(name) is some(leaf) { @leaves.show(leaf) }
}

// Returns none for a name that's left off or pinned.
fn RevisionDraft.leaf_of(self, name: Size) -> u32? {
  match @outcome[name] {
    :in_position(position) => @first_leaf[name]
      + if @roster.names[name].is_river { position } else { 0 }
    :at_home => @home_of[name]
    :left_off => none
  }
}

// Visits each other name that overlaps some of the boxes, with a mask of those.
inline fn RevisionDraft.each_in_the_way(self, name: Size, boxes: Boxes, visit: fn(u32, u64)) {
  _ = @leaves.any_in(boxes.bounds(), leaf => {
    hits = @overlapping(boxes, leaf)
    if hits != 0 and @owners[leaf] != name { visit(@owners[leaf], hits) }
    false
  })
}

// Returns a mask of the boxes that overlap the name in a leaf that's shown.
simd fn RevisionDraft.overlapping(self, boxes: Boxes, leaf: Size) -> u64 {
  var hits: u64 = 0
  if leaf < @kept.size {
    for box in @kept[leaf].boxes { hits |= boxes.overlapping(pack(box)) }
    return hits
  }

  entry = @roster.names[@owners[leaf]]
  :in_position(choice) = @outcome[@owners[leaf]] else panic("its owner is in a leaf that's shown")
  if not entry.is_river {
    return boxes.overlapping(
      pack(@roster.stencils[entry.shape].box(choice)).moved(entry.x, entry.y)
    )
  }

  spines = @roster.rivers[entry.shape]
  for piece in 0..spines.pieces { hits |= boxes.overlapping(spines.box(choice, piece)) }
  hits
}
