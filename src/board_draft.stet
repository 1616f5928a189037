// A draft that's kept on a board, which suits any map, however crowded.

import ./board { Board, Footprint, Overlap }
import ./draft { Draft, Obstacle, Watchlist }
import ./geometry { Rect }
import ./packed { each_bit }
import ./positions { Choice, Whereabouts }
import ./roster { Roster }

// The board shows just the `outcome`. A name's footprints are those from `firsts[name]` up to the
// next name's.
pub type BoardDraft<B: Board + Owned> { board: B, firsts: List<Size>, outcome: List<Whereabouts> }
  where firsts.size == outcome.size + 1

// Every name starts off the map, so the board must show nothing.
pub fn BoardDraft.new(roster: Roster, board_for: fn([Footprint]) -> B) -> BoardDraft<B> {
  var firsts: List<Size> = [0], boxes = List<Rect>(), ends = List<Size>()
  for name, entry in roster.names {
    for position in 0..entry.count {
      boxes.extend(roster.position(name, position).boxes)
      ends.push(boxes.size)
    }

    firsts.push(ends.size)
  }

  var footprints = List<Footprint>(), start = 0
  for name, entry in roster.names {
    for end in ends[firsts[name]..firsts[name + 1]] {
      footprints.push(Footprint { name, worth: entry.worth, boxes: boxes[start..end] })
      start = end
    }
  }

  BoardDraft {
    board: board_for(footprints),
    firsts,
    outcome: List.filled(roster.names.size, :left_off),
  }
}

pub inline fn BoardDraft.overlap(self, name: Size, position: Size) -> Overlap {
  @board.overlap(@firsts[name] + position)
}

pub BoardDraft<B: Board + Owned> is Draft {
  fn whereabouts(self, name: Size) -> Whereabouts { @outcome[name] }

  fn put(edit self, name: Size, position: Choice) {
    @leave_off(name)
    @board.show(@firsts[name] + position)
    @outcome[name] = :in_position(position)
  }

  fn leave_off(edit self, name: Size) {
    if @outcome[name] is :in_position(position) { @board.hide(@firsts[name] + position) }
    @outcome[name] = :left_off
  }

  fn find_obstacles(self, name: Size, positions: u64, edit found: List<Obstacle>) {
    found.clear()
    each_bit(positions, position => {
      for other in @board.blockers(@firsts[name] + position) {
        found.push(Obstacle { name: u32(other), positions: u64(1) << position })
      }
    })
  }

  fn is_disturbed(self, _name: Size) -> Bool { true }

  fn calm(edit self, _name: Size, _watched: Watchlist) {}
}
