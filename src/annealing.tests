import ./grid { Grid }
import ./layout { assemble }
import ./maps { random_map }
import ./plain { PlainBoard }
import ./settling { settle }

fn search<B: Board + Owned>(
  take start: BoardDraft<B>,
  roster: Roster,
  trials: Size,
  seed: Int,
) -> List<u8> {
  var draft = start
  anneal(edit draft, roster, trials, seed)
  settle(edit draft, roster)
}

test "the temperature falls steadily from 512 to 32" {
  steps = List.filled_by(1000, done => temperature(done, 1000))
  expect steps.reversed().is_sorted()
  expect [steps[0], steps[125], steps[250], steps[500], steps[999]].list()
    == [512, 384, 256, 128, 33]
}

test "the allowed rise is close to the logarithm that it stands for" (bits: u32) {
  exact = -1000.0 * (F64(bits | 1) / 4294967296.0).log2()
  expect exact - 1.0 <= F64(allowed_rise(bits, 1000)) <= exact + 91.0
}

expect pick(0, 17) == 0 and pick(0x8000_0000, 17) == 8 and pick(0xffff_ffff, 17) == 16

test "a search with the plain board ends in the very same layout" (seed: Int, crowding: u8) {
  roster = Roster.new(random_map(seed, count: 25, side: 256 - Int(crowding)))
  expect search(BoardDraft.new(roster, it => Grid.new(it)), roster, 60, seed)
    == search(BoardDraft.new(roster, it => PlainBoard.new(it)), roster, 60, seed)
}

test "annealing leaves off less than half as many names as settling alone" {
  roster = Roster.new(random_map(seed: each(1, 2, 3), count: 300, side: 650))
  without = left_off(roster, search(BoardDraft.new(roster, it => Grid.new(it)), roster, 0, 1))
  annealed = left_off(roster, search(BoardDraft.new(roster, it => Grid.new(it)), roster, 800, 1))
  expect 2 * annealed < without
}

fn left_off(roster: Roster, choices: [u8]) -> Int {
  assemble(choices.size, roster, choices).left_off.size
}
