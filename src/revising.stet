// Places the names around what the caller has reserved.

import masks
import ./job { Job }
import ./positions { Choice }
import ./roster { Roster }
import ./zones { Zone, clear_positions }

// Returns each name's choice. `search` is only shown the positions that are open to it.
pub fn revise(job: Job, roster: Roster, search: fn(Roster) -> List<Choice>) -> List<Choice> {
  if job.areas.is_empty() { return search(roster) }

  var open = clear_positions(roster, job.areas.filter_map(area => Zone.of_area(area)))
  for feature, name in roster.name_of {
    if job.hidden[feature] { open[name] = 0 }
  }

  search_among(open, roster, search)
}

fn search_among(open: [u64], roster: Roster, search: fn(Roster) -> List<Choice>) -> List<Choice> {
  choices = search(roster.narrowed(open))
  List.filled_by(choices.size, name => {
    var rest = open[name]
    for _ in 0..choices[name] { rest = masks.clear_first_set_bit(rest) }
    if rest == 0 { roster.names[name].count } else { Choice(masks.first_set_bit(rest)) }
  })
}
