// Turns any draft into a finished layout, by rules that leave nothing to chance.

import ./draft { Draft, Obstacle, Watchlist }
import ./improving { improve, improvement }
import ./positions { Whereabouts }
import ./roster { Roster }
import ./usher { Usher }

// How many names a core takes at a time.
const batch = 256

// Steps wait for the second stage, so that they only change a map that would otherwise lose a name.
pub type Stage = improving | stepping

// No names in the draft may overlap. Afterward each position of a name that's left off is blocked
// by one that's at least as important, and no name has a better-looking position free. After
// `:stepping`, none is left off that would fit if one other stepped aside.
//
// One name's move can make room for another, so each stage repeats. It ends because no change
// leaves off a more important name or takes it from home. At its own importance, each brings a name
// home at the cost of none that's earlier and at home, or adds a name, for which a step may spoil
// another's looks. Otherwise it only lowers a penalty.
pub fn settle<D: Draft>(
  edit draft: D,
  roster: Roster,
  last_stage: Stage = :stepping,
) -> List<Whereabouts> {
  var found = List<Obstacle>(), usher = Usher.new(roster.names.size)
  for stage in Stage.all {
    until_settled(roster, name => {
      if draft.is_disturbed(name) and draft.go_home(name) { return true }
      if stage is :stepping and draft.whereabouts(name) is :left_off {
        if not usher.is_excused(draft, roster, name) {
          return usher.let_in(edit draft, roster, name, edit found)
        }

        // An excuse covers all but the positions that are spoken for, where it may still push in.
        if draft.spoken_for(name) == 0 { return false }
      }

      draft.is_disturbed(name) and improve(edit draft, roster, name, edit found)
    })

    if stage == last_stage { break }
  }

  List.filled_by(roster.names.size, name => draft.whereabouts(name))
}

// Visits the names from the most important down, again and again, until no visit makes a change.
inline fn until_settled(roster: Roster, visit: fn(Size) -> Bool) {
  var has_changed = true
  while has_changed {
    has_changed = false
    for name in roster.by_importance { has_changed |= visit(name) }
  }
}

// Leaves names off, from the least important up, until none overlap. It also calms those that have
// nothing to do until a neighbor moves.
pub fn untangle<D: Draft>(edit draft: D, roster: Roster) {
  conditions = conditions_in(draft, roster)
  for name, condition in conditions {
    if condition is :content(watched) { draft.calm(name, watched) }
  }

  var found = List<Obstacle>()
  for name in reverse roster.by_importance {
    if conditions[name] is :colliding and collides(draft, name, edit found) {
      draft.leave_off(name)
    }
  }
}

type Condition = colliding | improvable | content(Watchlist)

// Names have to be moved in order, but they can be looked at on every core.
fn conditions_in<D: Draft>(draft: D, roster: Roster) -> List<Condition> {
  var conditions = List<Condition>.filled(roster.names.size, :improvable)
  conditions.parallel_chunks(batch, (first, edit chunk) => {
    var found = List<Obstacle>()
    for i, edit condition in chunk {
      if collides(draft, first + i, edit found) {
        condition = :colliding
      } else if improvement(draft, roster, first + i, edit found) is none {
        condition = :content(Watchlist.new(found))
      }
    }
  })

  conditions
}

fn collides<D: Draft>(draft: D, name: Size, edit found: List<Obstacle>) -> Bool {
  :in_position(position) = draft.whereabouts(name) else return false
  draft.find_obstacles(name, u64(1) << position, edit found)
  not found.is_empty()
}
