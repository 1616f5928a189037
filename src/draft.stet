// A layout that's being worked on, in which names may still overlap.

import ./board { Board }

// `choices` has each name's candidate, or none while it's left off. The board shows just those.
pub type Draft<B: Board + Owned> { pub readonly board: B, pub readonly choices: List<Size?> }

// Every name starts off the map, so the board must show nothing.
pub fn Draft.new(take board: B, name_count: Size) -> Draft<B> {
  Draft { board, choices: List.filled_by(name_count, _ => none) }
}

pub fn Draft.choose(edit self, name: Size, choice: Size?) {
  if @choices[name] is some(previous) { @board.hide(previous) }
  if choice is some(next) { @board.show(next) }
  @choices[name] = choice
}
