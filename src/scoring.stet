// Scores a name's positions against its listed neighbors, sixteen boxes at once.
//
// The wrapping operators spare each lane a guard. The claims say that every score is exact all the
// same, as long as the neighbors' slots are up to date.

import ./dice { choice_bits }
import ./headroom { every_row_fits, score_is_bounded, score_limit }
import ./links { Link }
import ./packed { Lane, lanes }
import ./roster { Name }
import ./scores { Scene, box_of, nowhere_meets_nothing, totals_grow }
import ./tallies { Tally }

// A *key* has a choice's score in its high bits and the choice in its low ones, as a die does.
// These are a town's, by choice.
pub type Keys = [i32; 2 * lanes]

spec fn key_of(score: Int, choice: Int) -> Int { (score << choice_bits) + choice }

// Scores every choice of a town's name, which takes no longer than scoring one would. `rivers` is
// the tally of the rivers in its row, and `towns` has the rest of the row.
pub inline fn score_town(
  edit keys: Keys,
  scene: Scene,
  name: Size,
  town: Name,
  rivers: Tally,
  towns: [Link],
) {
  spec is_real = is_ready(scene, name, town, rivers, towns)
  proved require every_row_fits(scene.roster, scene.neighbors)
  claim if is_real {
    every k in 0..town.count {
      keys[k] == key_of(scene.score(name, k, town.penalties[k]), k)
    }
  }

  claim keys[town.count] == key_of(town.worth, town.count)

  boxes = town.town_boxes(scene.roster.stencils)
  var tally = copy rivers
  tally.add_towns(scene, boxes, town.worth, towns)
  prove every k in 0..lanes {
    if is_real and k < town.count {
      has_score(
        tally,
        k,
        town.penalties[k],
        shift_for(scene),
        scene.score(name, k, town.penalties[k]),
      )
    }
  } by {
    if is_real and k < town.count {
      score_is_bounded(scene, name, k, town.penalties[k])
      totals_grow(scene, name, k, 0)
      prove boxes.get(k) == box_of(scene.roster, name, k, 0)
    }
  }

  set_keys(edit keys, town, tally, shift_for(scene))
}

// The arguments of `score_town` are what they should be.
pub spec fn is_ready(scene: Scene, name: Size, town: Name, rivers: Tally, towns: [Link]) -> Bool {
  row = scene.row_of(name, 0)
  links = scene.neighbors.rivers_of(row)
  scene.roster.names.get(name) == town
    and not town.is_river
    and scene.neighbors.row(row) == towns + links
    and scene.shows(towns, false)
    and every k in 0..town.count {
      box = box_of(scene.roster, name, k, 0)
      k < lanes
        and rivers.has_gained(
          Tally {},
          k,
          scene.area(box, links),
          scene.stakes(box, town.worth, links),
        )
    }
}

spec fn has_score(tally: Tally, lane: Lane, penalty: u16, shift: LaneShift, score: Int) -> Bool {
  min(tally.areas[lane], tally.stakes[lane]) >= 0
    and penalty + tally.stakes[lane] + (tally.areas[lane] >> shift) == score < score_limit
}

inline fn set_keys(edit keys: Keys, town: Name, tally: Tally, shift: LaneShift) {
  claim every k in 0..min(town.count, lanes) {
    score = town.penalties[k] + tally.stakes[k] + (tally.areas[k] >> shift)
    if has_score(tally, k, town.penalties[k], shift, score) { keys[k] == key_of(score, k) }
  }

  claim keys[town.count] == key_of(town.worth, town.count)

  for k in 0..lanes {
    score = i32(town.penalties[k]) +% tally.stakes[k] +% (tally.areas[k] >> shift)
    keys[k] = (score <<% choice_bits) | i32(k)
  }

  keys[town.left_off()] = (i32(town.worth) << choice_bits) | i32(town.left_off())
}

// Scores one position of a river's name, with a box in each lane.
pub inline fn score_river(scene: Scene, name: Size, position: Size) -> Int {
  spec is_real = scene.roster.names[name].is_river
    and position < scene.roster.names[name].count
    and scene.shows_row(scene.row_of(name, position))
  proved require every_row_fits(scene.roster, scene.neighbors)
  claim if is_real {
    result == scene.score(name, position, scene.roster.penalties(name)[position])
  }

  river = scene.roster.names[name]
  spines = scene.roster.rivers[river.shape_index]
  row = scene.neighbors.first_row[name] + position
  tally = Tally.of_row(scene, spines.boxes(position), river.worth, row)
  proof if is_real {
    score_is_bounded(scene, name, position, 0)
    nowhere_meets_nothing(scene, river.worth, scene.neighbors.row(row))
  }

  var area: i32 = 0, stakes: i32 = 0
  for k in 0..lanes {
    invariant if is_real {
      area == scene.total_area(name, position, min(k, spines.pieces))
        and stakes == scene.total_stakes(name, position, min(k, spines.pieces))
    }

    proof if is_real and k < spines.pieces { totals_grow(scene, name, position, k) }
    (area, stakes) = (area +% tally.areas[k], stakes +% tally.stakes[k])
  }

  Int(spines.penalties[position]) + stakes + (area >> shift_for(scene))
}

type LaneShift = Int where 0 <= it < 32

// An area has at most 31 bits here, so a longer shift would leave the same nothing.
inline fn shift_for(scene: Scene) -> LaneShift { min(scene.neighbors.area_shift, 31) }
