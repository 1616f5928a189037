// Where a name could go, and how good it would look there.

import ./geometry { Rect }

// `boxes` is the room that the name takes up.
pub data Position { boxes: List<Rect> }

// A lower `penalty` looks better. It doesn't depend on where the other names are.
pub data Candidate { position: Position, penalty: Int }

// The most that a position loses for where it lies around its own feature.
pub const max_style_penalty = 250

// The white space between a name of this height and its own dot or river.
pub fn margin(height: Int) -> Int { height.ceil_div(6) }
