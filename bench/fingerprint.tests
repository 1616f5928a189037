import ../demo/made_up
import ../src/annealing { anneal }
import ../src/draft { Draft }
import ../src/layout { assemble }
import ../src/plain { PlainBoard }
import ../src/roster { Roster }
import ../src/settling { settle }

// test/full_size.sh expects the same number of the built program. A change to the search or to the
// positions changes both.
test "the plain board gives the sample map its recorded layout" {
  set_time_limit(120s)
  roster = Roster.new(made_up.country(120, seed: 1).features)
  var draft = Draft.new(PlainBoard.new(roster.footprints()), roster.names.size)
  anneal(edit draft, roster, trials_per_name: 800, seed: 0)
  settle(edit draft, roster)
  expect fingerprint(assemble(draft.choices, roster.candidates)) == 167_377_834
}
