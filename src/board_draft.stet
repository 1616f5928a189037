// A draft that's kept on a board, which suits any map, however crowded.

import ./board { Board, Footprint, Overlap }
import ./draft { Draft, Obstacle, Watchlist }
import ./geometry { Rect }
import ./packed { each_bit }
import ./positions { Choice, Whereabouts }
import ./roster { Roster }

// The board shows just the `choices`. A name's footprints are those from `firsts[name]` up to the
// next name's.
pub type BoardDraft<B: Board + Owned> { board: B, firsts: List<Size>, choices: List<Choice> }
  where firsts.size == choices.size + 1

// Every name starts off the map, so the board must show nothing.
pub fn BoardDraft.new(roster: Roster, board_for: fn([Footprint]) -> B) -> BoardDraft<B> {
  var firsts: List<Size> = [0], boxes = List<Rect>(), ends = List<Size>()
  for name, entry in roster.names {
    for position in 0..entry.count {
      boxes.extend(roster.position(name, position).boxes)
      ends.push(boxes.size)
    }

    firsts.push(ends.size)
  }

  var footprints = List<Footprint>(), start = 0
  for name, entry in roster.names {
    for end in ends[firsts[name]..firsts[name + 1]] {
      footprints.push(Footprint { label: name, worth: entry.worth, boxes: boxes[start..end] })
      start = end
    }
  }

  BoardDraft {
    board: board_for(footprints),
    firsts,
    choices: roster.names.map(name => name.left_off()),
  }
}

pub inline fn BoardDraft.overlap(self, name: Size, position: Size) -> Overlap {
  @board.overlap(@firsts[name] + position)
}

pub inline fn BoardDraft.choice(self, name: Size) -> Choice { @choices[name] }

pub fn BoardDraft.choose(edit self, name: Size, choice: Choice) {
  (first, off) = (@firsts[name], @left_off(name))
  if @choices[name] != off { @board.hide(first + @choices[name]) }
  if choice != off { @board.show(first + choice) }
  @choices[name] = choice
}

// This is `Name.left_off`, without the roster.
inline fn BoardDraft.left_off(self, name: Size) -> Int { @firsts[name + 1] - @firsts[name] }

pub BoardDraft<B: Board + Owned> is Draft {
  fn whereabouts(self, name: Size) -> Whereabouts {
    if @choices[name] == @left_off(name) { :left_off } else { :in_position(@choices[name]) }
  }

  fn put(edit self, name: Size, position: Choice) { @choose(name, position) }

  fn leave_off(edit self, name: Size) { @choose(name, Choice(@left_off(name))) }

  fn find_obstacles(self, name: Size, positions: u64, edit found: List<Obstacle>) {
    found.clear()
    each_bit(positions, position => {
      for other in @board.blockers(@firsts[name] + position) {
        found.push(Obstacle { name: u32(other), positions: u64(1) << position })
      }
    })
  }

  fn is_disturbed(self, _name: Size) -> Bool { true }

  fn calm(edit self, _name: Size, _watched: Watchlist) {}
}
