// Lists, once and for all, the names that could get in each name's way.

import parallel
import ./box_tree { BoxTree, Finder }
import ./packed { Boxes, PackedBox, nowhere }
import ./roster { Roster, most_worth }

// A *row* has the neighbors of all of a town's positions, or of one position of a river's name. A
// name's rows are those from `first_row[name]` up to the next name's.
//
// Row r has the towns `links[starts[2r]..starts[2r + 1]]`, and then the rivers up to
// `starts[2r + 2]`. A *link* is twice the neighbor's index, plus 1 if it's visited later than the
// row's own name.
pub data Neighbors { first_row: List<u32>, starts: List<u32>, links: List<u32> }

// No score that's measured against a row can reach this, so a lane has bits to spare.
pub const score_limit = 1 << 25

// Lists grow with the square of the crowding. Past these averages for each name, over the map and
// over any batch, the grid is faster.
const most_links = 256
const most_links_in_a_batch = 1024

const batch = 128

// Returns none if the lists would be too long, or if a score could overflow a lane.
pub fn Neighbors.find(roster: Roster) -> Neighbors? {
  survey = Survey.new(roster)
  batches = parallel.filled_by(roster.names.size.ceil_div(batch), index => {
    survey.rows_of(roster, index * batch, min((index + 1) * batch, roster.names.size))
  }) catch Unsuitable(_) {
    return none
  }

  total = batches.sum(rows => rows.links.size)
  if total > min(most_links * roster.names.size, u32.max_value()) { return none }

  var starts: List<u32> = [0], links = List<u32>()
  starts.reserve(2 * survey.owners.size + 1)
  links.reserve(total)
  for rows in take batches {
    before = u32(links.size)
    for end in rows.ends { starts.push(before + end) }
    links.extend(rows.links)
  }

  Neighbors { first_row: survey.first_row, starts, links }
}

pub inline fn Neighbors.towns(self, row: Size) -> [u32] {
  @links[@starts[2 * row]..@starts[2 * row + 1]]
}

pub inline fn Neighbors.rivers(self, row: Size) -> [u32] {
  @links[@starts[2 * row + 1]..@starts[2 * row + 2]]
}

// Returns the links in all of a name's rows.
pub inline fn Neighbors.of(self, name: Size) -> [u32] {
  @links[@starts[2 * @first_row[name]]..@starts[2 * @first_row[name + 1]]]
}

// Returns the links of every name that one of this name's choices could overlap, and perhaps more.
pub inline fn Neighbors.near(self, roster: Roster, name: Size, choice: Size) -> [u32] {
  entry = roster.names[name]
  if choice == entry.count { return @links[..0] }
  row = @first_row[name] + if entry.is_river { choice } else { 0 }
  @links[@starts[2 * row]..@starts[2 * row + 2]]
}

type Unsuitable {}

// `bounds` and the tree have a box around each row's positions, and `owners` has each row's name.
type Survey {
  first_row: List<u32>,
  bounds: List<PackedBox>,
  tree: BoxTree,
  owners: List<u32>,
  bulks: List<Bulk>,
  area_shift: Int,
}

// Each position of a name has this many boxes, with no more `area` than this in all.
data Bulk { area: Int, boxes: u8, is_river: Bool }

// The rows of a batch of names. `ends` is like `starts` above, without its first zero.
data Rows { ends: List<u32> = [], links: List<u32> = [] }

fn Survey.new(roster: Roster) -> Survey {
  rows = roster.names.size + roster.rivers.sum(spines => spines.count())
  var first_row: List<u32> = [0], bounds = List<PackedBox>(), owners = List<u32>()
  var bulks = List<Bulk>()
  bounds.reserve(rows)
  owners.reserve(rows)
  bulks.reserve(roster.names.size)
  for index, name in roster.names {
    if name.is_river {
      spines = roster.rivers[name.shape]
      bounds.extend(spines.bounds)
      bulks.push(Bulk { area: spines.largest_area, boxes: u8(spines.pieces), is_river: true })
    } else {
      stencil = roster.stencils[name.shape]
      bounds.push(if name.count == 0 { nowhere } else { stencil.bounds.moved(name.x, name.y) })
      bulks.push(Bulk { area: Int(stencil.width) * stencil.height, boxes: 1, is_river: false })
    }

    owners.grow_to(bounds.size, u32(index))
    first_row.push(u32(bounds.size))
  }

  tree = BoxTree.new(bounds.size, row => bounds[row])
  Survey { first_row, bounds, tree, owners, bulks, area_shift: roster.area_shift() }
}

simd fn Survey.rows_of(self, roster: Roster, first: Size, end: Size) -> Rows {
  var rows = Rows {}, finder = Finder.new(), rivers = List<u32>()
  for name in first..end {
    entry = roster.names[name]
    for row in @first_row[name]..@first_row[name + 1] {
      var boxes = Boxes {}
      if entry.is_river {
        boxes = roster.rivers[entry.shape].boxes(row - @first_row[name])
      } else {
        boxes.set(0, @bounds[row])
      }

      start = rows.links.size
      rivers.clear()
      for found in finder.find(@tree, @bounds[row]) {
        other = @owners[found]
        if other == name or boxes.overlapping(@bounds[found]) == 0 { continue }
        link = 2 * other + u32(other > name)
        if @bulks[other].is_river { _ = rivers.push_unique(link) } else { rows.links.push(link) }
      }

      rows.ends.push(u32(rows.links.size))
      rows.links.extend(rivers)
      rows.ends.push(u32(rows.links.size))
      if rows.links.size > most_links_in_a_batch * batch
          or not @fits_a_lane(name, rows.links[start..]) {
        fail Unsuitable {}
      }
    }
  }

  rows
}

// Supposes that every neighbor overlaps the name as much as it can, all at once.
inline fn Survey.fits_a_lane(self, name: Size, links: [u32]) -> Bool {
  own = @bulks[name]
  var area = 0, pairs = 0
  for link in links {
    other = @bulks[link / 2]
    area += min(min(own.area * other.boxes, other.area * own.boxes), 1 << 31)
    pairs += Int(own.boxes) * other.boxes
  }

  // One more worth covers the position's own penalty.
  area < 1 << 31 and (area >> @area_shift) + (pairs + 1) * most_worth < score_limit
}
