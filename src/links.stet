// A *link* leads from a name to one of its neighbors, and knows which of the two is visited first.

pub type Parity = Int where 0 <= it <= 1

// `bits` is twice the neighbor's index, plus 1 if the neighbor is visited later.
pub type Link { bits: u32 }

pub inline fn Link.new(from: u32, to: u32) -> Link { Link { bits: 2 * to + u32(to > from) } }

pub inline fn Link.neighbor(self) -> u32 { @bits / 2 }

pub inline fn Link.is_to_later(self) -> Bool { @bits % 2 == 1 }

// Returns which of the neighbor's two slots has its latest choice, in a sweep of this parity.
// That's this sweep's if it has been visited already, and otherwise the last sweep's.
pub inline fn Link.slot(self, parity: Parity) -> u32 { @bits ^ u32(parity) }

// These are `neighbor` and `slot` for claims, which mustn't rest on the code that they check.
pub spec fn Link.exact_neighbor(self) -> Int { @bits / 2 }
pub spec fn Link.exact_slot(self, parity: Parity) -> Int { @bits ^ u32(parity) }
