import labelplacer { Feature, Options, Point, place }
import ../demo/made_up
import ../src/maps { random_map, with_givens }
import ../src/plain_search { plain_place }

// test/full_size.sh expects the same number of the built program. A change to the search or to the
// positions changes both.
test "the plain board gives the sample map its recorded layout" {
  set_time_limit(120s)
  layout = plain_place(made_up.country(120, seed: 1).features, seed: 0, trials: 800)
  expect fingerprint(layout) == 80_630_087
}

// Returns a crowded map in which no two features share an importance or a point.
fn map_without_ties() -> List<Feature> {
  var features = List<Feature>(), seen = Set<Point>()
  for feature in random_map(seed: 1, count: 400, side: 600) {
    points: List<Point> = match feature.shape {
      :town(town) => [town.center]
      :river(river) => river.course
    }

    if points.any(point => seen.has(point)) { continue }
    seen.extend(points)
    features.push(Feature { ..feature, importance: features.size * 97 % 401 })
  }

  features
}

// A change to the search or to the penalties changes these, and has to be asked for.
test "a map without ties keeps its recorded layout" {
  (fresh, revised) = (map_without_ties(), with_givens(map_without_ties(), seed: 1))
  recorded = [0, 40].flat_map(trials => [fresh, revised].map(features => {
    fingerprint(place(features, Options { trials_per_name: trials }))
  }))

  expect recorded == [852_122_268, 608_589_784, 277_329_285, 264_707_456]
}
