import ./grid { Grid }
import ./maps { random_map }
import ./plain { PlainBoard }
import ./positions { Whereabouts }
import ./settling { settle, untangle }

fn search<B: Board + Owned>(
  take start: BoardDraft<B>,
  roster: Roster,
  trials: Size,
  seed: Int,
) -> List<Whereabouts> {
  var draft = start
  anneal(edit draft, roster, trials, seed)
  untangle(edit draft, roster)

  // Steps would win back some of the names that annealing is there to save.
  settle(edit draft, roster, last_stage: :improving)
}

test "a search with the plain board ends in the very same layout" (seed: Int, crowding: u8) {
  roster = Roster.new(random_map(seed, count: 25, side: 256 - Int(crowding)))
  expect search(BoardDraft.new(roster, it => Grid.new(it)), roster, 60, seed)
    == search(BoardDraft.new(roster, it => PlainBoard.new(it)), roster, 60, seed)
}

test "annealing leaves off less than half as many names as settling alone" {
  roster = Roster.new(random_map(seed: each(1, 2, 3), count: 300, side: 650))
  without = left_off(search(BoardDraft.new(roster, it => Grid.new(it)), roster, 0, 1))
  annealed = left_off(search(BoardDraft.new(roster, it => Grid.new(it)), roster, 800, 1))
  expect 2 * annealed < without
}

fn left_off(outcome: [Whereabouts]) -> Int { outcome.count(it => it is :left_off) }
