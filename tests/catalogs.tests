// Offering one more cable, which is larger and dearer than the rest.

import branchtree { Cable, Problem, Tree }
import random
import ../bench/fields {
  Point, in_a_square, in_rows, open_field, scatter, wind_farm, with_hub_sockets,
}
import ../src/samples { problem_of, small_problem }

// Each turbine has three sockets, and even the hub only has short links.
fn farm_at(points: [Point], feeders: Size) -> Problem {
  var farm = wind_farm(points, feeders, sockets: 3)
  farm.links.retain(link => link.length < 3200)
  farm
}

fn connect_with(cable: Cable, problem: Problem) -> Tree {
  branchtree.connect(Problem { ..problem, cables: problem.cables + [cable] })
}

test "a dear cable is used if it connects more nodes, and not once the hub has a socket to spare" {
  var problem = problem_of([(0, 1, 10), (1, 2, 10), (2, 3, 10), (0, 3, 50)], [(2, 1)])
  problem.nodes[0].max_links = 1
  thin = branchtree.connect(problem)
  expect thin.unattached == [3] and thin.cost == 20

  (sockets, cost) = each((1, 1020), (2, 70))
  problem.nodes[0].max_links = sockets
  tree = connect_with(Cable { capacity: 3, price: 100 }, problem)
  expect tree.unattached == [] and tree.cost == cost
}

test "a huge cable that no link needs adds little to the cost of ten rows" {
  farm = farm_at(in_rows(10), feeders: 10)
  tree = connect_with(Cable { capacity: 80, price: 4000 }, farm)
  expect tree.unattached == []
  expect 100 * tree.cost <= 102 * branchtree.connect(farm).cost
}

test "a larger cable seldom adds much to a scattered farm's cost, and never loses a turbine" {
  set_time_limit(240s)
  var dearer = 0, fuller = 0
  for seed in 0..100 {
    var rng = random.new(seed)
    farm = farm_at(in_a_square(edit rng, 80), feeders: 12)
    (before, after) =
      (branchtree.connect(farm), connect_with(Cable { capacity: 16, price: 1200 }, farm))
    expect (seed, after.unattached.size) <= (seed, before.unattached.size)
    if after.unattached.size < before.unattached.size {
      fuller += 1
    } else if 100 * after.cost > 105 * before.cost {
      dearer += 1
    }
  }

  expect dearer == 0

  // The hubs of these have too few links for the smaller cables.
  expect fuller == 19
}

// The hub has too few sockets to give each node its own branch, so some have to share a cable.
// Each new cable costs at least a fifth more than any other.
test "larger and dearer cables never give fewer nodes, or as many at a higher cost" (seed: u64) {
  for offset in 0..10 {
    var problem = small_problem(seed +% u64(offset), 25), rng = random.stream(seed, offset)
    problem.nodes[problem.hub].max_links = problem.nodes.size / 3
    if problem.nodes.size < 3 { continue }

    var before = branchtree.connect(problem)
    for _ in 0..2 {
      capacity = problem.cables.sum(cable => cable.capacity) + 1 + rng.below(20)
      price = problem.cables.sum(cable => cable.price) * 6 / 5 + 1 + rng.below(20)
      problem.cables.push(Cable { capacity, price })
      after = branchtree.connect(problem)
      expect (after.unattached.size, after.cost) <= (before.unattached.size, before.cost)
      before = after
    }
  }
}

// A search for each of these cables takes 30 times as long.
test "a catalog with many sizes, each a little dearer than the last, is searched about as fast" {
  set_time_limit(15s)
  var problem = with_hub_sockets(open_field(scatter(1000), 100), 50)
  problem.cables = List.filled_by(20, at => Cable { capacity: 5 * (at + 1), price: 10 + 3 * at })
  tree = branchtree.connect(problem)
  expect tree.unattached == [] and tree.cost <= 13_944_709
}
