// Where a name could go, and how good it would look there.

import ./features { Placement, Side }
import ./geometry { Point, Rect }
import ./rules { collide }

pub data Position {
  // The room that the name takes up. A town's name has one box, of the size that it asked for. A
  // river's has one for each piece of its spine, reaching half the name's height beyond that piece.
  boxes: List<Rect>,

  // For a river, the line that the middle of the letters should follow, in reading order. It's at
  // least as long as the name is wide.
  spine: List<Point>? = none,
}

// Returns what to give a feature, to keep or pin its name here.
pub fn Position.placement(self) -> Placement {
  if @spine is some(spine) { :spine(spine) } else { :box(@boxes[0]) }
}

internal fn Position.overlaps(self, other: Position) -> Bool {
  claim result == collide(self, other)

  @boxes.any(mine => other.boxes.any(theirs => mine.overlaps(theirs)))
}

// The most that a position loses for where it lies around its own feature. A lower penalty looks
// better, and doesn't depend on where the other names are.
pub const max_style_penalty = 250

// No name has more positions than this.
pub const max_positions = 48

// Annealing picks among a name's positions and one more *choice*, which is to leave it off. So a
// choice is the index of a position, or else `Name.left_off()`.
pub type Choice = u8 where it <= max_positions

// Where a name is. It's *at home* if it's in its given position, and not one that was proposed.
pub type Whereabouts = in_position(Choice) | at_home | left_off

// No spine has more pieces than this.
pub const max_pieces = 16

// The white space between a name of this height and its own dot or river.
pub fn margin(height: Side) -> Int { height.ceil_div(6) }
