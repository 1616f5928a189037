// The plain version of a board, which checks one box at a time against every box that's shown.
// It shares no arithmetic with the grid, so that one slip can't change both.

import ./board { Board, Footprint, Overlap }
import ./geometry { Rect }
import ./positions { Position }

pub data Candidate { position: Position, penalty: Int }

pub type PlainBoard { entries: List<Entry>, shown: List<Size> }

type Entry { name: Size, worth: Int, boxes: List<Rect> }

pub fn PlainBoard.new(footprints: [Footprint]) -> PlainBoard {
  entries = footprints.map(it => Entry { name: it.name, worth: it.worth, boxes: it.boxes })
  PlainBoard { entries, shown: [] }
}

pub PlainBoard is Board {
  fn show(edit self, footprint: Size) {
    if @shown.has(footprint) { panic("the footprint is already shown") }
    @shown.push(footprint)
  }

  fn hide(edit self, footprint: Size) {
    _ = @shown.swap_remove(@shown.find(footprint) else panic("the footprint is already hidden"))
  }

  fn overlap(self, footprint: Size) -> Overlap {
    mine = @entries[footprint]
    var total = Overlap {}
    for index in @shown {
      theirs = @entries[index]
      if theirs.name == mine.name { continue }
      for a in mine.boxes {
        for b in theirs.boxes {
          area = shared_area(a, b)
          total.area += area
          if area > 0 { total.stakes += min(mine.worth, theirs.worth) }
        }
      }
    }

    total
  }

  fn blockers(self, footprint: Size) -> List<Size> {
    mine = @entries[footprint]
    var names = List<Size>()
    for index in @shown {
      theirs = @entries[index]
      if theirs.name != mine.name and collide(mine.boxes, theirs.boxes) {
        names.push_unique(theirs.name)
      }
    }

    names.sorted()
  }
}

pub fn collide(mine: [Rect], theirs: [Rect]) -> Bool {
  mine.any(a => theirs.any(b => shared_area(a, b) > 0))
}

pub fn shared_area(a: Rect, b: Rect) -> Int {
  (left, right) = (max(a.left, b.left), min(a.right, b.right))
  (top, bottom) = (max(a.top, b.top), min(a.bottom, b.bottom))
  if left < right and top < bottom { (right - left) * (bottom - top) } else { 0 }
}
