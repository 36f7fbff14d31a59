// Farms that just fit, and whose turbines aren't all alike.

import branchtree { Problem }
import random
import ../bench/fields { in_rows, in_uneven_rows, wind_farm, with_dead_ends, with_two_sizes }

fn even_rows(rows: Size, feeders: Size) -> Problem { wind_farm(in_rows(rows), feeders, sockets: 2) }

fn uneven_rows(seed: Int, rows: Size, feeders: Size) -> Problem {
  var rng = random.new(seed)
  wind_farm(in_uneven_rows(edit rng, rows), feeders, sockets: 2)
}

fn is_full(farm: Problem) -> Bool { branchtree.connect(farm).unattached == [] }

test "rows that each end in a turbine with one socket are connected in full" {
  set_time_limit(60s)
  (rows, feeders) = each((5, 5), (10, 10), (10, 12), (25, 27))
  expect branchtree.connect(with_dead_ends(even_rows(rows, feeders))).unattached == []
}

test "so are nearly all such farms whose rows are uneven" {
  set_time_limit(240s)
  (feeders, fewest) = each((10, 90), (12, 98))
  farms = List.filled_by(100, seed => with_dead_ends(uneven_rows(seed, 10, feeders)))
  expect farms.count(is_full) >= fewest
}

test "rows with two sizes of turbine are connected in full" {
  rows = each(2, 3, 5)
  expect branchtree.connect(with_two_sizes(even_rows(rows, feeders: rows))).unattached == []
}

test "so are nearly all such farms of five uneven rows" {
  set_time_limit(240s)
  farms = List.filled_by(100, seed => with_two_sizes(uneven_rows(seed, 5, feeders: 5)))
  expect farms.count(is_full) >= 90
}

// These are records, so change them if a better search beats them.
test "rows of unlike turbines with a feeder each get the trees that are on record" {
  set_time_limit(120s)
  (farm, unattached, cost) = each<(Problem, List<Size>, Int)>(
    (with_dead_ends(even_rows(10, feeders: 10)), [], 50_764_000),
    (with_two_sizes(even_rows(5, feeders: 5)), [], 25_206_400),
    (with_two_sizes(even_rows(25, feeders: 25)), [192], 240_435_600),
  )
  tree = branchtree.connect(farm)
  expect (tree.unattached, tree.cost) == (unattached, cost)
}
