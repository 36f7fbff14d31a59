// Cables that are already laid, and so are quoted at 0.

import branchtree { Clash, Problem, Quotes, Tree }
import random
import ../bench/fields { crossings_in, in_a_square, in_rows, wind_farm }
import ../src/samples { clashes_of, problem_of, quotes_of }

fn as_laid(tree: Tree) -> Quotes {
  quotes_of(tree.uplinks.filter_map(slot => slot.map(uplink => (Int(uplink.link), 0))))
}

test "a string that's laid along each row is kept" {
  rows = each(3, 10)
  var farm = wind_farm(in_rows(rows), feeders: rows, sockets: 2)
  farm.links.retain(link => link.a != 0 or link.b % 8 == 1)
  var quotes = Quotes()
  for position, link in farm.links {
    if link.a == 0 or (link.b == link.a + 1 and link.a % 8 != 0) { quotes[position] = 0 }
  }

  expect quotes.size == 8 * rows
  tree = branchtree.connect_quoted(farm, quotes)
  expect (tree.unattached, tree.cost, tree.lower_bound) == ([], 0, 0)
}

test "a scattered farm that's been cabled in full costs nothing to cable again" {
  set_time_limit(120s)
  (may_cross, first_seed) = (each(true, false), 10 * each(0..10))
  for seed in first_seed..first_seed + 10 {
    var rng = random.new(seed)
    points = in_a_square(edit rng, 80)
    farm = wind_farm(points, feeders: 11, sockets: 2)
    clashes = if may_cross { List<Clash>() } else { crossings_in(points, farm) }
    first = branchtree.connect_avoiding(farm, clashes)
    if first.unattached != [] { continue }
    again = branchtree.connect_quoted(farm, as_laid(first), clashes)
    expect (seed, again.unattached, again.cost) == (seed, [], 0)
  }
}

test "a quote of 0 lifts no limit, and allows no clash" {
  (capacity, pairs, cost) =
    each<(Int, List<(Int, Int)>, Int)>((3, [], 0), (2, [], 50), (3, [(0, 2)], 50))
  problem = problem_of([(0, 1, 10), (1, 2, 10), (2, 3, 10), (0, 3, 50)], [(capacity, 1)])
  tree = branchtree.connect_quoted(problem, quotes_of([(0, 0), (1, 0), (2, 0)]), clashes_of(pairs))
  expect tree.unattached == [] and tree.cost == cost
}

test "a laid string is kept as far as the depth limit allows, wherever the hub is in the list" {
  (depth, unattached) = each<(Size, List<Size>)>((3, []), (2, [0]))
  var problem = Problem {
    ..problem_of([(0, 3, 9), (3, 1, 9), (2, 1, 9), (0, 2, 1)], [(3, 1)]),
    hub: 2,
    max_depth: depth,
  }

  for at, edit node in problem.nodes { node.max_links = [1, 2, 1, 2][at] }
  tree = branchtree.connect_quoted(problem, quotes_of([(0, 0), (1, 0), (2, 0)]))
  expect tree.unattached == unattached and tree.cost == 0
}

test "a node that the laid cables miss is joined to them if they can carry it" {
  (capacity, cost) = each((3, 7), (2, 50))
  problem = problem_of([(0, 1, 10), (1, 2, 10), (2, 3, 7), (0, 3, 50)], [(capacity, 1)])
  tree = branchtree.connect_quoted(problem, quotes_of([(0, 0), (1, 0)]))
  expect tree.unattached == [] and tree.cost == cost
}

test "laid cables may make a loop" {
  problem = problem_of([(0, 1, 10), (1, 2, 10), (0, 2, 10)])
  tree = branchtree.connect_quoted(problem, quotes_of([(0, 0), (1, 0), (2, 0)]))
  expect tree.unattached == [] and tree.cost == 0
}
