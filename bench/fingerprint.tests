import labelplacer { Feature, Options, Point, place }
import ../demo/made_up
import ../src/maps { random_map, with_givens }
import ../src/plain_search { plain_place }

// test/full_size.sh expects the same number of the built program. A change to the search or to the
// positions changes both.
test "the plain board gives the sample map its recorded layout" {
  set_time_limit(120s)
  layout = plain_place(made_up.country(120, seed: 1).features, seed: 0, trials: 800)
  expect fingerprint(layout) == 80_630_087
}

// Returns a crowded map in which no two features share an importance or a point.
fn map_without_ties() -> List<Feature> {
  var features = List<Feature>(), seen = Set<Point>()
  for feature in random_map(seed: 1, count: 400, side: 600) {
    points: List<Point> = match feature.shape {
      :town(town) => [town.center]
      :river(river) => river.course
    }

    if points.any(point => seen.has(point)) { continue }
    seen.extend(points)
    features.push(Feature { ..feature, importance: features.size * 97 % 401 })
  }

  features
}

// A change to the search or to the penalties changes these, and has to be asked for.
test "a map without ties keeps its recorded layout" {
  (fresh, revised) = (map_without_ties(), with_givens(map_without_ties(), seed: 1))
  recorded = [0, 40].flat_map(trials => [fresh, revised].map(features => {
    fingerprint(place(features, Options { trials_per_name: trials }))
  }))

  expect recorded == [823_670_470, 817_013_585, 438_191_119, 264_707_456]
}

// These were recorded before any name stepped aside. In each revision, a name pushes in where
// another was kept, though a step could have let it in elsewhere.
test "a map of towns alone that loses no name keeps its recorded layout" {
  (seed, is_revised, recorded) = each(
    (1, false, 622_915_993),
    (4, false, 758_962_055),
    (8, false, 204_424_046),
    (134, true, 714_706_869),
    (207, true, 403_300_076),
    (234, true, 20_343_155),
  )

  towns = random_map(seed, count: 20, side: 150).filter(it => it.shape is :town(_))
  features = if is_revised { with_givens(towns, seed) } else { towns }
  layout = place(features, Options { seed, trials_per_name: 8 * (seed % 2) })
  expect layout.left_off.is_empty() and fingerprint(layout) == recorded
}
