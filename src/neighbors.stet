// Lists, once and for all, the names that could get in each name's way.

import parallel
import ./box_tree { BoxTree }
import ./headroom { every_row_fits, has_headroom }
import ./links { Link }
import ./packed { Boxes }
import ./roster { Roster, Shift }
import ./rows { Rows, row_offset }

// Each row (rows.stet) has its own list. A name's rows are those from `first_row[name]` up to the
// next name's.
//
// Row r has the towns `links[starts[2r]..starts[2r + 1]]`, and then the rivers up to
// `starts[2r + 2]`. `area_shift` is the roster's.
pub data Neighbors { first_row: List<u32>, starts: List<u32>, links: List<Link>, area_shift: Shift }

// Lists grow with the square of the crowding. Past these averages for each name, over the map and
// over any batch, the grid is faster.
const most_links = 256
const most_links_in_a_batch = 1024

// A core takes a batch of names at a time. A wave of batches is joined to the lists before the next
// starts, so that the links aren't all in memory twice.
const usual_batch = 128
const batches_in_a_wave = 16

type BatchSize = Int where 1 <= it <= usual_batch

// Returns none if the lists would be too long, or if a score could overflow a lane. Tests pass a
// smaller `batch`, so that a small map has several waves.
pub fn Neighbors.find(roster: Roster, batch: BatchSize = usual_batch) -> Neighbors? {
  claim if result is some(neighbors) { every_row_fits(roster, neighbors) }

  survey = Survey.new(roster)
  (name_count, wave) = (roster.names.size, batches_in_a_wave * batch)
  var starts: List<u32> = [0], links = List<Link>()
  starts.reserve(2 * survey.rows.owners.size + 1)
  for first in 0..name_count by wave {
    batches = parallel.filled_by(min(name_count - first, wave).ceil_div(batch), index => {
      survey.lists_of(roster, first + index * batch, min(first + (index + 1) * batch, name_count))
    }) catch Unsuitable(_) {
      return none
    }

    total = links.size + batches.sum(lists => lists.links.size)
    if total > min(most_links * name_count, u32.max_value()) { return none }

    // The rest of the map is probably about as crowded.
    if first == 0 { links.reserve(total * name_count.ceil_div(wave)) }
    for lists in batches {
      before = u32(links.size)
      for end in lists.ends { starts.push(before + end) }
      links.extend(lists.links)
    }
  }

  neighbors = Neighbors {
    first_row: survey.rows.first,
    starts,
    links,
    area_shift: roster.area_shift(),
  }

  if has_headroom(roster, neighbors) { neighbors } else { none }
}

pub inline fn Neighbors.towns(self, row: Size) -> [Link] { @between(2 * row, 2 * row + 1) }
pub inline fn Neighbors.rivers(self, row: Size) -> [Link] { @between(2 * row + 1, 2 * row + 2) }
pub inline fn Neighbors.in_row(self, row: Size) -> [Link] { @between(2 * row, 2 * row + 2) }

// These are `towns`, `rivers` and `in_row` for claims, and give no links for a row that isn't
// there.
pub spec fn Neighbors.towns_of(self, row: Int) -> [Link] { @span(2 * row, 2 * row + 1) }
pub spec fn Neighbors.rivers_of(self, row: Int) -> [Link] { @span(2 * row + 1, 2 * row + 2) }
pub spec fn Neighbors.row(self, row: Int) -> [Link] { @span(2 * row, 2 * row + 2) }

spec fn Neighbors.span(self, from: Int, to: Int) -> [Link] {
  is_there = 0 <= from <= to < @starts.size and @starts[from] <= @starts[to] <= @links.size
  if is_there { @links[@starts[from]..@starts[to]] } else { [] }
}

// Returns the links in all of a name's rows.
pub inline fn Neighbors.of(self, name: Size) -> [Link] {
  @between(2 * Int(@first_row[name]), 2 * Int(@first_row[name + 1]))
}

inline fn Neighbors.between(self, from: Size, to: Size) -> [Link] {
  @links[@starts[from]..@starts[to]]
}

// Returns the links of every name that one of this name's choices could overlap, and perhaps more.
pub inline fn Neighbors.near(self, roster: Roster, name: Size, choice: Size) -> [Link] {
  entry = roster.names[name]
  if entry.is_left_off(choice) { return @links[..0] }
  @in_row(@first_row[name] + row_offset(entry, choice))
}

type Unsuitable {}

// The tree has the rows' bounds, and `is_river` has an item for each name.
type Survey { rows: Rows, tree: BoxTree, is_river: List<Bool> }

// The lists of a batch of names. `ends` is like `starts` above, without its first zero.
data Lists { ends: List<u32> = [], links: List<Link> = [] }

fn Survey.new(roster: Roster) -> Survey {
  rows = Rows.new(roster)
  tree = BoxTree.new(rows.bounds.size, row => rows.bounds[row])
  Survey { rows, tree, is_river: roster.names.map(name => name.is_river) }
}

fn Survey.lists_of(self, roster: Roster, first: Size, end: Size) -> Lists {
  var lists = Lists {}, rivers = List<Link>()
  (bounds, first_row) = (@rows.bounds[..], @rows.first[first])
  areas = bounds[first_row..@rows.first[end]]
  @tree.search(row => bounds[row], areas, most_boxes: bounds.size, visit: (i, found) => {
    nearby = found else fail Unsuitable {}
    @add_row(edit lists, edit rivers, roster, first_row + i, nearby)
    if lists.links.size > most_links_in_a_batch * usual_batch { fail Unsuitable {} }
  })

  lists
}

// `nearby` has the rows whose bounds overlap this one's. `rivers` is scratch space.
simd fn Survey.add_row(
  self,
  edit lists: Lists,
  edit rivers: List<Link>,
  roster: Roster,
  row: Size,
  nearby: [u32],
) {
  name = @rows.owners[row]
  entry = roster.names[name]
  var boxes = Boxes {}
  if entry.is_river {
    boxes = roster.rivers[entry.shape_index].boxes(row - @rows.first[name])
  }

  // Every link is written to both lists, and at most one keeps it, since a branch would be a
  // toss-up.
  var town_end = lists.links.size, river_end = 0, last = name
  lists.links.grow_by(nearby.size, Link.new(0, 0))
  rivers.grow_to(nearby.size, Link.new(0, 0))
  for found in nearby {
    other = @rows.owners[found]
    is_near = (other != name)
      & (other != last)
      & ((not entry.is_river) | (boxes.overlapping(@rows.bounds[found]) != 0))
    is_river = @is_river[other]
    link = Link.new(name, other)
    (lists.links[town_end], rivers[river_end]) = (link, link)
    town_end += Int(is_near & (not is_river))
    river_end += Int(is_near & is_river)
    last = if is_near { other } else { last }
  }

  lists.links.truncate(town_end)
  lists.links.extend(rivers[..river_end])
  lists.ends.extend([u32(town_end), u32(lists.links.size)])
}
