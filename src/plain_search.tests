// The plain version of `place`: it anneals one move at a time, and then settles and makes steps by
// trying every position. With no given positions, the package must give exactly its layouts.

import random
import ./board { Board }
import ./features { Feature }
import ./geometry { Rect }
import ./grid { Grid }
import ./layout { Label, Layout }
import ./plain { PlainBoard, collide }
import ./plain_roster { Roster }

// Checks one box at a time against every box on the map.
pub fn plain_place(
  features: [Feature],
  seed: Int,
  trials: Size,
  frame: Rect? = none,
  areas: [Rect] = [],
) -> Layout {
  roster = Roster.new(features, frame, areas)
  search(PlainBoard.new(roster.footprints()), roster, seed, trials)
}

// The same search on the grid, for maps that are too large for the plain board.
pub fn grid_place(
  features: [Feature],
  seed: Int,
  trials: Size,
  frame: Rect? = none,
  areas: [Rect] = [],
) -> Layout {
  roster = Roster.new(features, frame, areas)
  search(Grid.new(roster.footprints()), roster, seed, trials)
}

fn search<B: Board + Owned>(take board: B, roster: Roster, seed: Int, trials: Size) -> Layout {
  var draft = Draft { board, choices: List<Size?>.filled(roster.names.size, none) }
  anneal(edit draft, roster, trials, seed)
  settle(edit draft, roster)

  var layout = Layout { labels: [], left_off: [] }
  for feature, choice in draft.choices {
    match choice {
      some(at) => layout.labels.push(Label { feature, position: roster.candidates[at].position })
      none => layout.left_off.push(feature)
    }
  }

  layout
}

type Draft<B: Board + Owned> { board: B, choices: List<Size?> }

fn Draft.choose(edit self, name: Size, choice: Size?) {
  if @choices[name] is some(previous) { @board.hide(previous) }
  if choice is some(next) { @board.show(next) }
  @choices[name] = choice
}

const first_temperature = 512
const halvings = 4

const trials_per_visit = 8

fn anneal<B: Board + Owned>(
  edit draft: Draft<B>,
  roster: Roster,
  trials_per_name: Size,
  seed: Int,
) {
  scorer = Scorer.new(roster)
  var rng = random.new(seed)
  for done in 0..trials_per_name by trials_per_visit {
    heat = temperature(done, trials_per_name)
    trials = min(trials_per_visit, trials_per_name - done)
    for index in roster.tour {
      name = roster.names[index]
      start = draft.choices[index]
      var choice = start
      var score = if start is some(at) { scorer.score(draft.board, at) } else { Int(name.worth) }
      for _ in 0..trials {
        bits = rng.next()
        limit = score + allowed_rise(u32.wrap(bits), heat)
        trial = name.first + pick(u32(bits >> 32), name.end - name.first + 1)
        if trial == name.end {
          if name.worth <= limit { (choice, score) = (none, name.worth) }
        } else if scorer.penalties[trial] <= limit {
          trial_score = scorer.score(draft.board, trial)
          if trial_score <= limit { (choice, score) = (trial, trial_score) }
        }
      }

      if choice != start { draft.choose(index, choice) }
    }
  }
}

type Scorer { penalties: List<u16>, area_shift: Int }

fn Scorer.new(roster: Roster) -> Scorer {
  var total_area: i128 = 0, boxes = 0
  for candidate in roster.candidates {
    for box in candidate.position.boxes { total_area += box.width() * box.height() }
    boxes += candidate.position.boxes.size
  }

  average_area = if boxes == 0 { 0 } else { u64(total_area / boxes) }
  Scorer {
    penalties: roster.candidates.map(candidate => u16(candidate.penalty)),
    area_shift: max(0, average_area.bit_width() - 7),
  }
}

fn Scorer.score<B: Board>(self, board: B, candidate: Size) -> Int {
  overlap = board.overlap(candidate)
  @penalties[candidate] + overlap.stakes + (overlap.area >> @area_shift)
}

fn temperature(done: Size, total: Size) -> Int {
  require done < total

  progress = done * halvings
  start = first_temperature >> (progress / total)
  start - Int(i128(start / 2) * (progress % total) / total)
}

fn allowed_rise(bits: u32, temperature: Int) -> Int {
  odd = bits | 1
  zeros = odd.leading_zeros()
  fraction = Int((odd << zeros) >> 23) - 256
  (temperature * ((zeros + 1) * 256 - fraction)) >> 8
}

fn pick(bits: u32, count: Size) -> Size { (Int(bits) * count) >> 32 }

fn settle<B: Board + Owned>(edit draft: Draft<B>, roster: Roster) {
  var by_importance = copy roster.tour
  by_importance.sort_with((a, b) => roster.names[a].importance > roster.names[b].importance)

  for name in reverse by_importance {
    if draft.choices[name] is some(choice) and draft.board.overlap(choice).area > 0 {
      draft.choose(name, none)
    }
  }

  for may_step in [false, true] {
    var has_changed = true
    while has_changed {
      has_changed = false
      for name in by_importance {
        better = match draft.choices[name] {
          some(choice) => better_free_position(draft.board, roster, name, choice)
          none => cheapest_way_in(draft.board, roster, name)
        }

        if better is some(candidate) {
          draft.push_in(name, candidate)
          has_changed = true
        } else if may_step and draft.cheapest_step(roster, name) is some((way_in, mover, aside)) {
          draft.push_in(mover, aside)
          draft.push_in(name, way_in)
          has_changed = true
        }
      }
    }
  }
}

fn Draft.push_in(edit self, name: Size, candidate: Size) {
  for blocker in @board.blockers(candidate) { @choose(blocker, none) }
  @choose(name, candidate)
}

// Returns a candidate for a name that's left off, the name that steps aside, and where that goes.
fn Draft.cheapest_step(self, roster: Roster, name: Size) -> (Size, Size, Size)? {
  if @choices[name] is not none { return none }
  entrant = roster.names[name]
  var best: (Size, Size, Size)? = none, least_cost = Int.max_value()
  for way_in in entrant.first..entrant.end {
    blockers = @board.blockers(way_in)
    [mover] =
      blockers.filter(it => roster.names[it].importance >= entrant.importance)[..] else continue
    current = @choices[mover] else panic("a blocker is on the map")
    for aside in roster.names[mover].first..roster.names[mover].end {
      (mine, theirs) = (roster.candidates[way_in], roster.candidates[aside])
      if collide(mine.position.boxes, theirs.position.boxes) { continue }
      pushed_out = blockers.filter(it => it != mover) + @board.blockers(aside)
      if pushed_out.any(it => roster.names[it].importance >= entrant.importance) { continue }

      cost = mine.penalty
        + theirs.penalty
        - roster.candidates[current].penalty
        + pushed_out.sum(it => Int(roster.names[it].worth))
      if cost < least_cost { (best, least_cost) = ((way_in, mover, aside), cost) }
    }
  }

  best
}

fn better_free_position<B: Board>(board: B, roster: Roster, name: Size, current: Size) -> Size? {
  var best = current
  for candidate in roster.names[name].first..roster.names[name].end {
    looks_better = roster.candidates[candidate].penalty < roster.candidates[best].penalty
    if looks_better and board.overlap(candidate).area == 0 { best = candidate }
  }

  if best == current { none } else { best }
}

fn cheapest_way_in<B: Board>(board: B, roster: Roster, name: Size) -> Size? {
  entrant = roster.names[name]
  var best: Size? = none, least_cost = Int.max_value()
  for candidate in entrant.first..entrant.end {
    blockers = board.blockers(candidate)
    if blockers.any(other => roster.names[other].importance >= entrant.importance) { continue }

    cost =
      roster.candidates[candidate].penalty + blockers.sum(other => Int(roster.names[other].worth))
    if cost < least_cost { (best, least_cost) = (candidate, cost) }
  }

  best
}
