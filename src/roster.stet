// The problem that the search solves: every name, its worth and the positions that it could take.

import parallel
import ./features { Coordinate, Feature, Shape, Town }
import ./geometry { Point, Rect }
import ./ink { Ink }
import ./packed { Boxes, PackedBox, first_bits, gather, lanes, nowhere, pack }
import ./positions { Choice, Position }
import ./proposals { river_positions }
import ./rules { is_within_limits, suits }
import ./spines { Spines }
import ./stencils { Stencil, Stencils }
import ./tour { tour_of }

// The least worth is above any penalty, so no name is left off for its looks.
pub const least_worth = 1000
const worth_range = 3000

// A name is known by its index in `names`. That's the order in which the search visits them, and
// most come just after a neighbor, so that what a visit needs is usually in the cache.
//
// `name_of` has each feature's name. `by_importance` starts with the most important name, and ties
// are in the order of the names.
pub type Roster {
  pub readonly names: List<Name>,
  pub readonly stencils: List<Stencil>,
  pub readonly rivers: List<Spines>,
  pub readonly name_of: List<u32>,
  pub readonly by_importance: List<u32>,
}
  where every name in names {
    if name.is_river {
      name.shape_index < rivers.size
    } else {
      name.shape_index < stencils.size and name.count <= lanes
    }
  }
  claim every name in @names {
    name.count
      == if name.is_river {
        @rivers[name.shape_index].count()
      } else {
        @stencils[name.shape_index].count
      }
  }

// A name has `count` positions, which are at `shape_index` in the roster's `rivers`, or for a town,
// in its `stencils`. A town's dot is at `x` and `y`, and its penalties are here. `rank` is how many
// names are less important, and `worth` is what leaving this one off costs.
pub data Name {
  penalties: [u16; lanes] = [0; lanes],
  x: Coordinate = 0,
  y: Coordinate = 0,
  shape_index: u32 = 0,
  rank: u32 = 0,
  worth: u16 = 0,
  count: Choice = 0,
  is_river: Bool = false,
}

// Each feature has a name, whose positions all suit it.
pub spec fn Roster.serves(self, features: [Feature], frame: Rect?) -> Bool {
  @name_of.size == features.size and every index, name in @name_of {
    name < @names.size and @names[name].serves(@stencils, @rivers, features[index], frame)
  }
}

spec fn Name.serves(
  self,
  stencils: [Stencil],
  rivers: [Spines],
  feature: Feature,
  frame: Rect?,
) -> Bool {
  match feature.shape {
    :town(town) => @serves_town(stencils, town, feature, frame)
    :river(river) => @is_river
      and @shape_index < rivers.size
      and @count == rivers[@shape_index].count()
      and rivers[@shape_index].serve(river, feature.width, feature.height, frame)
  }
}

spec fn Name.serves_town(
  self,
  stencils: [Stencil],
  town: Town,
  feature: Feature,
  frame: Rect?,
) -> Bool {
  not @is_river
    and @x == town.center.x
    and @y == town.center.y
    and @shape_index < stencils.size
    and @count == stencils[@shape_index].count
    and stencils[@shape_index].suits(town, feature.width, feature.height, frame)
}

// How many towns a core takes at a time.
const batch = 128

pub fn Roster.new(features: [Feature], frame: Rect? = none) -> Roster {
  proved require every feature in features { is_within_limits(feature) }
  claim result.serves(features, frame)

  var (ink, (roster, river_features)) =
    parallel.both_complete(() => Ink.new(features), () => propose(features, frame))
  roster.rivers.parallel_each((index, edit spines) => {
    spines.penalties = ink.river_penalties(river_features[index], spines)
  })

  stencils = roster.stencils[..]
  roster.names.parallel_chunks(batch, (_, edit names) => ink.charge_towns(edit names, stencils))
  roster
}

// Returns a roster whose penalties are only for style, and the feature of each of its `rivers`.
fn propose(features: [Feature], frame: Rect?) -> (Roster, List<u32>) {
  proved require every feature in features { is_within_limits(feature) }
  claim result.0.serves(features, frame)

  var names = List<Name>(), stencils = Stencils.new(), river_features = List<u32>()
  var name_of = List.filled(features.size, u32(0))
  names.reserve(features.size)
  tour = tour_of(features)
  for done, index in tour {
    invariant names.size == done and name_of.size == features.size
    invariant every i in 0..done {
      tour[i] < features.size and name_of[tour[i]] < done and tour[name_of[tour[i]]] == tour[i]
    }

    invariant every i, name in names {
      match features[tour[i]].shape {
        :town(town) => name.serves_town(stencils.list, town, features[tour[i]], frame)
        :river(_) => name.is_river and river_features.get(name.shape_index) == tour[i]
      }
    }

    feature = features[index]
    name_of[index] = u32(names.size)
    match feature.shape {
      :town(town) => {
        shape_index = stencils.index_for(town, feature.width, feature.height, frame)
        stencil = stencils.list[shape_index]
        (x, y) = (Coordinate(town.center.x), Coordinate(town.center.y))
        names.push(Name { penalties: stencil.penalties, x, y, shape_index, count: stencil.count })
      }
      :river(_) => {
        names.push(Name { shape_index: u32(river_features.size), is_river: true })
        river_features.push(index)
      }
    }
  }

  by_importance = rank(edit names, tour.map(index => features[index].importance))
  spines = parallel.map(river_features, index => river_positions(features[index], frame))
  for edit name in names {
    if name.is_river { name.count = Choice(spines[name.shape_index].count()) }
  }

  prove every i, name in names { name.serves(stencils.list, spines, features[tour[i]], frame) }

  // allow(slow-guard): it runs once for a map, and spares the search a guard at each lookup.
  roster = Roster { names, stencils: stencils.into_list(), rivers: spines, name_of, by_importance }
  (roster, river_features)
}

// Sets each name's rank and worth, and returns the names from the most important to the least.
// Worth goes by rank, so that importance can be on any scale, from a class to a population.
fn rank(edit names: [Name], importances: [Int]) -> List<u32> {
  claim names.size == old names.size
  claim every i, name in names {
    name == Name { ..old names[i], rank: name.rank, worth: name.worth }
  }

  var order = List.filled_by(names.size, name => u32(name))

  // Flipping the bits reverses the order, and can't overflow as a minus sign could.
  order.sort_by_int(name => ~importances[name])
  var outranked = 0, importance = Int.min_value()
  for i in reverse 0..order.size {
    if importances[order[i]] > importance {
      (outranked, importance) = (order.size - 1 - i, importances[order[i]])
    }

    names[order[i]].rank = u32(outranked)
    names[order[i]].worth = u16(least_worth + worth_range * outranked / order.size)
  }

  order
}

// Returns the same names, each with just the positions in its mask.
pub fn Roster.narrowed(self, masks: [u64]) -> Roster {
  var names = copy @names, stencils = copy @stencils, known = Map<(u32, u64), u32>()
  var river_masks = List.filled(@rivers.size, u64(0))
  for index, edit name in names {
    mask = masks[index]
    if name.is_river {
      river_masks[name.shape_index] = mask
    } else if mask != first_bits(name.count) {
      shape_index = known.get_or_insert((name.shape_index, mask), u32(stencils.size))
      if shape_index == stencils.size { stencils.push(@stencils[name.shape_index].narrowed(mask)) }
      (name.shape_index, name.penalties) = (shape_index, gather(name.penalties, mask))
    }
  }

  rivers = parallel.filled_by(@rivers.size, index => @rivers[index].narrowed(river_masks[index]))
  for edit name in names {
    name.count = if name.is_river {
      Choice(rivers[name.shape_index].count())
    } else {
      stencils[name.shape_index].count
    }
  }

  // allow(slow-guard): it runs once for a map.
  Roster { names, stencils, rivers, name_of: @name_of, by_importance: @by_importance }
}

// Returns the choice that leaves this name off, which comes after all its positions.
pub inline fn Name.left_off(self) -> Choice { @count }

pub inline fn Name.is_left_off(self, choice: Int) -> Bool { choice == @left_off() }

// Returns the box around all of a town's positions. For a river, that's `nowhere`.
pub inline fn Name.town_bounds(self, stencils: [Stencil]) -> PackedBox {
  if @is_river or @count == 0 { nowhere } else { stencils[@shape_index].bounds.moved(@x, @y) }
}

// Returns a town's positions, with one in each lane.
pub inline fn Name.town_boxes(self, stencils: [Stencil]) -> Boxes {
  stencils[@shape_index].boxes_at(@x, @y)
}

// Visits the boxes of one of a name's positions.
pub inline fn Roster.each_box(self, name: Size, position: Size, visit: fn(PackedBox)) {
  entry = @names[name]
  if entry.is_river {
    spines = @rivers[entry.shape_index]
    for piece in 0..spines.pieces { visit(spines.box(position, piece)) }
  } else {
    visit(pack(@stencils[entry.shape_index].box(position)).moved(entry.x, entry.y))
  }
}

pub inline fn Roster.penalties(self, name: Size) -> [u16] {
  entry = @names[name]
  if entry.is_river {
    @rivers[entry.shape_index].penalties[..]
  } else {
    entry.penalties[..entry.count]
  }
}

// The position suits whatever feature the name serves.
pub spec fn Roster.offers(self, name: Size, position: Position) -> Bool {
  name < @names.size and every feature: Feature {
    every frame: Rect? {
      if @names[name].serves(@stencils, @rivers, feature, frame) { suits(position, feature, frame) }
    }
  }
}

pub fn Roster.position(self, name: Size, position: Size) -> Position {
  claim if position < @names[name].count { @offers(name, result) }

  entry = @names[name]
  if entry.is_river { return @rivers[entry.shape_index].position(position) }
  Position {
    boxes: [@stencils[entry.shape_index].box(position).moved(Point { x: entry.x, y: entry.y })],
  }
}

// Returns a mask of a name's positions that overlap one position of another name. The bits beyond
// its count mean nothing.
pub simd fn Roster.meeting(self, name: Size, other: Size, position: Size) -> u64 {
  var met: u64 = 0
  @each_box(other, position, box => { met |= @meeting_box(@names[name], box) })
  met
}

inline fn Roster.meeting_box(self, name: Name, box: PackedBox) -> u64 {
  if not name.is_river { return name.town_boxes(@stencils).overlapping(box) }

  var met: u64 = 0
  spines = @rivers[name.shape_index]
  for position, bounds in spines.bounds {
    if bounds.rect().overlaps(box.rect()) and spines.boxes(position).overlapping(box) != 0 {
      met |= u64(1) << position
    }
  }

  met
}

pub type Shift = Int where 0 <= it < 64

// Returns how far to shift an area so that an average box costs 64 to 127, whatever the map's units
// are.
pub fn Roster.area_shift(self) -> Shift {
  var total_area: i128 = 0, boxes = 0
  for name in @names {
    if name.is_river { continue }
    stencil = @stencils[name.shape_index]
    total_area += Int(stencil.width) * stencil.height * name.count
    boxes += name.count
  }

  for spines in @rivers {
    total_area += spines.total_area
    boxes += spines.count() * spines.pieces
  }

  if boxes == 0 { 0 } else { max(0, u64(total_area / boxes).bit_width() - 7) }
}
