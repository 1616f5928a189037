// A draft in which a kept name may be at home, rather than in one of the roster's positions.

import ./box_tree { ShownBoxes }
import ./draft { Draft, Obstacle, Watchlist }
import ./homes { Home }
import ./packed { Boxes, first_bits, pack }
import ./positions { Choice, Whereabouts }
import ./roster { Roster }
import ./rows { Rows, each_row, row_offset }

// A name's positions that aren't `open` overlap a pin or an area. Pins aren't otherwise here. Those
// that are `clear` are open, and overlap no other name's kept position.
//
// The tree has a *leaf* for each of the `kept` homes, and then for each row, of which a name's
// first is `first_row[name]`. It shows the leaves that have their `owners` in them.
pub type RevisionDraft {
  roster: read Roster,
  kept: [Home],
  open: [u64],
  clear: [u64],
  outcome: List<Whereabouts>,
  home_of: List<u32?>,
  first_row: List<u32>,
  owners: List<u32>,
  leaves: ShownBoxes,
  disturbed: List<Bool>,
}

// `kept` is in order of precedence, and clear of the pins. In `outcome`, no names may overlap, and
// each that's in one of the roster's positions must be content there, and clear of the others'
// homes.
pub fn RevisionDraft.new(
  roster: Roster,
  kept: [Home],
  open: [u64],
  clear: [u64],
  take outcome: List<Whereabouts>,
) -> RevisionDraft {
  var home_of = List<u32?>.filled(roster.names.size, none)
  for leaf, home in kept { home_of[home.name] = u32(leaf) }

  Rows { first, bounds, owners } = take Rows.new(roster)
  disturbed = outcome.map(whereabouts => whereabouts is not :in_position(_))
  var draft = RevisionDraft {
    roster,
    kept,
    open,
    clear,
    outcome,
    home_of,
    first_row: first,
    owners: kept.map(home => home.name) + owners,
    leaves: ShownBoxes.new(kept.map(home => home.bounds) + bounds),
    disturbed,
  }

  for name in 0..open.size {
    if draft.leaf_of(name) is some(leaf) { draft.leaves.show(leaf) }
  }

  draft
}

pub RevisionDraft is Draft {
  fn whereabouts(self, name: Size) -> Whereabouts { @outcome[name] }

  fn put(edit self, name: Size, position: Choice) { @move(name, :in_position(position)) }

  fn leave_off(edit self, name: Size) { @move(name, :left_off) }

  fn find_obstacles(self, name: Size, positions: u64, edit found: List<Obstacle>) {
    wanted = positions & @open[name]
    found.clear()

    // A name can't push out its equal, so it stands for the pins and areas itself.
    found.push(Obstacle { name: u32(name), positions: positions & ~wanted })
    each_row(@roster, name, wanted, row => {
      @each_in_the_way(name, row.boxes, (other, hits) => {
        found.push(Obstacle { name: other, positions: row.positions_of(hits) })
      })
    })
  }

  fn is_disturbed(self, name: Size) -> Bool { @disturbed[name] and @outcome[name] is not :at_home }

  fn calm(edit self, name: Size, _watched: Watchlist) { @disturbed[name] = false }

  fn spoken_for(self, name: Size) -> u64 { first_bits(@roster.names[name].count) & ~@clear[name] }

  fn go_home(edit self, name: Size) -> Bool {
    home = @home_of[name] else return false
    var boxes = Boxes {}, others = List<u32>()
    for piece, box in @kept[home].boxes { boxes.set(piece, pack(box)) }
    @each_in_the_way(name, boxes, (other, _) => others.push(other))
    for other in others {
      if @roster.names[other].rank > @roster.names[name].rank { return false }
      if @leaf_of(other) is some(leaf) and leaf < home { return false }
    }

    for other in others { @move(other, :left_off) }
    @move(name, :at_home)
    true
  }
}

fn RevisionDraft.move(edit self, name: Size, to: Whereabouts) {
  if @leaf_of(name) is some(leaf) {
    for near in @leaves.all_near(leaf) { @disturbed[@owners[near]] = true }
    @leaves.hide(leaf)
  }

  @outcome[name] = to
  if @leaf_of(name) is some(leaf) { @leaves.show(leaf) }
}

// Returns none for a name that's left off or pinned.
fn RevisionDraft.leaf_of(self, name: Size) -> u32? {
  match @outcome[name] {
    :in_position(position) =>
      u32(@kept.size + @first_row[name] + row_offset(@roster.names[name], position))
    :at_home => @home_of[name]
    :left_off => none
  }
}

// Visits each other name that overlaps some of the boxes, with a mask of those.
inline fn RevisionDraft.each_in_the_way(self, name: Size, boxes: Boxes, visit: fn(u32, u64)) {
  _ = @leaves.any_in(boxes.bounds(), leaf => {
    hits = @overlapping(boxes, leaf)
    if hits != 0 and @owners[leaf] != name { visit(@owners[leaf], hits) }
    false
  })
}

// Returns a mask of the boxes that overlap the name in a leaf that's shown.
simd fn RevisionDraft.overlapping(self, boxes: Boxes, leaf: Size) -> u64 {
  var hits: u64 = 0
  owner = @owners[leaf]
  match @outcome[owner] {
    :in_position(position) =>
      @roster.each_box(owner, position, box => { hits |= boxes.overlapping(box) })
    :at_home => for box in @kept[leaf].boxes { hits |= boxes.overlapping(pack(box)) }
    :left_off => panic("a name that's left off has no leaf shown")
  }

  hits
}
