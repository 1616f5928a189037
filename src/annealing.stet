// Improves a whole draft by simulated annealing.
//
// A draft's score is the penalty of each position, the worth of each name that's left off, and the
// cost of each collision. A trial moves one name to a random position, or off the map, and is kept
// with a chance of about 2^(-rise in score / temperature). There are no floats, whose last digits
// could differ from one machine to another.

import random
import ./board { Board }
import ./draft { Draft }
import ./roster { Roster }

// The search starts out hot enough to drop the least important names freely, and ends cold enough
// to care which side of its dot a name is on. Settling does the rest.
const first_temperature = 512
const halvings = 4

// A name gets several trials in a row. Its neighbors are then in the cache, its current position is
// scored only once, and the board only hears where it ended up.
const trials_per_visit = 8

pub fn anneal<B: Board + Owned>(
  edit draft: Draft<B>,
  roster: Roster,
  trials_per_name: Size,
  seed: Int,
) {
  scorer = Scorer.new(roster)
  var rng = random.new(seed)
  for done in 0..trials_per_name by trials_per_visit {
    heat = temperature(done, trials_per_name)
    trials = min(trials_per_visit, trials_per_name - done)
    for index in roster.tour {
      name = roster.names[index]
      start = draft.choices[index]
      var choice = start
      var score = if start is some(at) { scorer.score(draft.board, at) } else { Int(name.worth) }
      for _ in 0..trials {
        bits = rng.next()
        limit = score + allowed_rise(u32.wrap(bits), heat)
        trial = name.first + pick(u32(bits >> 32), name.end - name.first + 1)
        if trial == name.end {
          if name.worth <= limit { (choice, score) = (none, name.worth) }
        } else if scorer.penalties[trial] <= limit {
          // A position whose penalty alone is too high is refused without being measured.
          trial_score = scorer.score(draft.board, trial)
          if trial_score <= limit { (choice, score) = (trial, trial_score) }
        }
      }

      if choice != start { draft.choose(index, choice) }
    }
  }
}

// `penalties` is a compact copy of the candidates'. Shifting an area by `area_shift` makes an
// average box cost 64 to 127, whatever the map's units are.
type Scorer { penalties: List<u16>, area_shift: Int }

fn Scorer.new(roster: Roster) -> Scorer {
  var total_area: i128 = 0, boxes = 0
  for candidate in roster.candidates {
    for box in candidate.position.boxes { total_area += box.width() * box.height() }
    boxes += candidate.position.boxes.size
  }

  average_area = if boxes == 0 { 0 } else { u64(total_area / boxes) }
  Scorer {
    penalties: roster.candidates.map(candidate => u16(candidate.penalty)),
    area_shift: max(0, average_area.bit_width() - 7),
  }
}

// A collision costs its stakes, so that an important name can always push in at the price of the
// lesser one that it covers. Its area adds a slope, which leads names to slide apart. With area
// alone, the search ends with many slivers of overlap, and each of those loses a name.
inline fn Scorer.score<B: Board>(self, board: B, candidate: Size) -> Int {
  overlap = board.overlap(candidate)
  @penalties[candidate] + overlap.stakes + (overlap.area >> @area_shift)
}

// The temperature halves at even intervals, and falls in a straight line within each.
fn temperature(done: Size, total: Size) -> Int {
  require done < total

  progress = done * halvings
  start = first_temperature >> (progress / total)
  start - Int(i128(start / 2) * (progress % total) / total)
}

// Returns about `temperature * -log2(bits / 2^32)`, with a straight line between powers of two.
fn allowed_rise(bits: u32, temperature: Int) -> Int {
  odd = bits | 1
  zeros = odd.leading_zeros()
  fraction = Int((odd << zeros) >> 23) - 256
  (temperature * ((zeros + 1) * 256 - fraction)) >> 8
}

// Scales random bits to a number from 0 to `count - 1`.
fn pick(bits: u32, count: Size) -> Size { (Int(bits) * count) >> 32 }
