// A layout that's being worked on, in which names may still overlap.

import ./board { Board, Footprint, Overlap }
import ./geometry { Rect }
import ./roster { Roster }

// The board shows just the `choices`. A name's footprints are those from `firsts[name]` up to the
// next name's.
pub type Draft<B: Board + Owned> { board: B, firsts: List<Size>, pub readonly choices: List<u8> }

// Every name starts off the map, so the board must show nothing.
pub fn Draft.new(roster: Roster, board_for: fn([Footprint]) -> B) -> Draft<B> {
  var firsts: List<Size> = [0], boxes = List<Rect>(), ends = List<Size>()
  for name, entry in roster.names {
    for position in 0..entry.count {
      boxes.extend(roster.position(name, position).boxes)
      ends.push(boxes.size)
    }

    firsts.push(ends.size)
  }

  var footprints = List<Footprint>(), start = 0
  for name, entry in roster.names {
    for end in ends[firsts[name]..firsts[name + 1]] {
      footprints.push(Footprint { label: name, worth: entry.worth, boxes: boxes[start..end] })
      start = end
    }
  }

  Draft { board: board_for(footprints), firsts, choices: roster.names.map(name => name.count) }
}

pub fn Draft.choose(edit self, name: Size, choice: Size) {
  (first, end) = (@firsts[name], @firsts[name + 1])
  if first + @choices[name] < end { @board.hide(first + @choices[name]) }
  if first + choice < end { @board.show(first + choice) }
  @choices[name] = u8(choice)
}

pub inline fn Draft.overlap(self, name: Size, position: Size) -> Overlap {
  @board.overlap(@firsts[name] + position)
}

pub fn Draft.blockers(self, name: Size, position: Size) -> List<Size> {
  @board.blockers(@firsts[name] + position)
}
