// Orders a leg's visits so that the processor can overlap each with the next.
//
// A name only has to come after its earlier neighbors, and any such order gives the same result. In
// this one, a name seldom has to wait for the name just before it.

import ./neighbors { Neighbors }
import ./packed { each_bit, first_bits }
import ./roster { Name, Roster }

// A name, with what a visit needs to hand. Its neighboring towns are `links[first_link..end_link]`.
pub data Stop { name: Name, index: u32, first_link: u32, end_link: u32 }

// The stops are cut into *runs*, which end at `run_ends`. A run is either one river, or towns of
// which none is a neighbor of the next.
pub data Itinerary { stops: List<Stop> = [], run_ends: List<u32> = [] }

// A name comes at least this many turns after a neighbor.
const gap = 2

pub fn Itinerary.new(roster: Roster, neighbors: Neighbors, first: Size, end: Size) -> Itinerary {
  // Each name takes the first turn that's late enough and free. Some turns stay empty.
  var turn_of = List.filled(end - first, u32(0)), name_at = List.filled(gap * (end - first), u32(0))
  var taken = List.filled(name_at.size / 64 + 1, u64(0)), first_free = 0
  for name in first..end {
    var earliest = first_free
    for link in neighbors.of(name) {
      other = Int(link.neighbor())
      after = Int(turn_of[other.clamp(first, name) - first]) + gap
      earliest = max(earliest, if (first <= other) & (other < name) { after } else { 0 })
    }

    turn = next_clear_bit(taken, earliest)
    taken[turn / 64] |= u64(1) << (turn % 64)
    (turn_of[name - first], name_at[turn]) = (u32(turn), u32(name))
    first_free = next_clear_bit(taken, first_free)
  }

  var itinerary = Itinerary {}, last_turn = 0
  itinerary.stops.reserve(end - first)
  for word, bits in taken {
    each_bit(bits, bit => {
      (turn, index) = (64 * word + bit, name_at[64 * word + bit])
      (name, row) = (roster.names[index], Int(neighbors.first_row[index]))
      if itinerary.stops.last() is some(last)
          and (name.is_river or last.name.is_river or turn - last_turn >= gap) {
        itinerary.run_ends.push(u32(itinerary.stops.size))
      }

      (first_link, end_link) = if name.is_river {
        (0, 0)
      } else {
        (neighbors.starts[2 * row], neighbors.starts[2 * row + 1])
      }

      itinerary.stops.push(Stop { name, index, first_link, end_link })
      last_turn = turn
    })
  }

  if end > first { itinerary.run_ends.push(u32(end - first)) }
  itinerary
}

inline fn next_clear_bit(words: [u64], from: Size) -> Size {
  var word = from / 64, clear = ~words[word] & ~first_bits(from % 64)
  while clear == 0 {
    word += 1
    clear = ~words[word]
  }

  64 * word + clear.trailing_zeros()
}
