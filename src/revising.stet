// Places the names around what the caller has reserved, pinned and kept.
//
// The search places those that aren't at home, and is only shown their positions that are clear of
// all that. The names that it leaves off may then push in where others were kept. Nobody steps
// aside until that's over, so that steps only change a map that would otherwise lose a name.

import masks
import ./draft { Obstacle }
import ./homes { clear_of_pins, homes_of, move_in, zones_of }
import ./job { Job }
import ./positions { Choice, Whereabouts }
import ./revision_draft { RevisionDraft }
import ./roster { Roster }
import ./settling { improve, until_settled }
import ./usher { Usher }
import ./zones { Zone, clear_positions }

// Covering another's kept position is worse than any looks, and than pushing out several names that
// nobody has proofread.
const covering_penalty = 30_000

// `search` is told whether names may step aside.
pub fn revise(
  job: Job,
  roster: Roster,
  search: fn(Roster, Bool) -> List<Whereabouts>,
) -> List<Whereabouts> {
  homes = homes_of(job, roster)
  if homes.is_empty() and job.areas.is_empty() { return search(roster, true) }

  is_home = move_in(homes, roster)
  pins = homes.filter(home => home.is_pinned and is_home[home.name])
  kept = homes.filter(home => not home.is_pinned)
  var open =
    clear_positions(roster, job.areas.filter_map(area => Zone.of_area(area)) + zones_of(pins))
  for feature, name in roster.name_of {
    if job.hidden[feature] { open[name] = 0 }
  }

  clear = clear_positions(roster, zones_of(kept))
  offered =
    List<u64>.filled_by(open.size, name => if is_home[name] { 0 } else { open[name] & clear[name] })
  var outcome = search_among(offered, roster, it => search(it, kept.is_empty()))
  for name, edit whereabouts in outcome {
    if is_home[name] { whereabouts = :at_home }
  }

  if kept.is_empty() { return outcome }

  habitable = clear_of_pins(kept, pins)
  var draft = RevisionDraft.new(roster, habitable, open, outcome)
  settle_among_the_kept(edit draft, roster, open, clear)
  draft.outcome
}

// This ends because no change leaves off a more important name or takes it from home. At its own
// importance, each brings a name home at the cost of none that's earlier and at home, or adds a
// name at no cost. Otherwise it only lowers a penalty.
fn settle_among_the_kept(edit draft: RevisionDraft, roster: Roster, open: [u64], clear: [u64]) {
  var found = List<Obstacle>()
  var usher = Usher.new(List.filled_by(open.size, name => open[name] & clear[name]))
  for may_step in [false, true] {
    until_settled(roster, name => {
      is_left_off = draft.whereabouts(name) is :left_off
      wants_a_step = may_step and is_left_off and not usher.is_excused(draft, name)
      if not (draft.is_disturbed(name) or wants_a_step) { return false }
      own = roster.penalties(name)
      penalties =
        List.filled_by(own.size, k => own[k] + covering_penalty * u16((~clear[name] >> k) & 1))
      draft.go_home(name)
        or improve(edit draft, roster, name, penalties, edit found)
        or (wants_a_step and usher.let_in(edit draft, roster, name, found))
    })
  }
}

// Shows the search just the positions in each name's mask, and returns where each is among them
// all.
fn search_among(
  open: [u64],
  roster: Roster,
  search: fn(Roster) -> List<Whereabouts>,
) -> List<Whereabouts> {
  var outcome = search(roster.narrowed(open))
  for name, edit whereabouts in outcome {
    :in_position(position) = whereabouts else continue
    var rest = open[name]
    for _ in 0..position { rest = masks.clear_first_set_bit(rest) }
    whereabouts = :in_position(Choice(masks.first_set_bit(rest)))
  }

  outcome
}
