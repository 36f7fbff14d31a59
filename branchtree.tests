import ./src/samples { small_problem, unit_problem }

test "a tree gives each link its load, its cable and its cost" {
  tree = connect(Problem {
    ..unit_problem(5, [(0, 1, 10), (0, 2, 30), (2, 1, 5), (3, 0, 7)]),
    cables: [Cable { capacity: 2, price: 3 }, Cable { capacity: 1, price: 2 }],
  })

  expect tree == Tree {
    uplinks: [
      none,
      Uplink { parent: 0, link: 0, depth: 1, load: 2, cable: 0, cost: 30 },
      Uplink { parent: 1, link: 2, depth: 2, load: 1, cable: 1, cost: 10 },
      Uplink { parent: 0, link: 3, depth: 1, load: 1, cable: 1, cost: 14 },
      none,
    ],
    unattached: [4],
    cost: 54,
    lower_bound: 44,
  }
}

expect connect(unit_problem(1, []))
  == Tree { uplinks: [none], unattached: [], cost: 0, lower_bound: 0 }

expect connect(unit_problem(2, [(0, 2, 1)])) fails :unknown_node(0)

// connect panics if its tree breaks a rule.
test "small problems get a tree that keeps the rules" (seed: u64) {
  tree = connect(small_problem(seed, 30))
  expect tree.lower_bound <= tree.cost
}

// The fewest links from each node to the hub, or none if it can't get there.
fn hops_to_hub(problem: Problem) -> List<Int?> {
  var hops = List<Int?>.filled(problem.nodes.size, none)
  hops[problem.hub] = 0
  for round in 0..problem.nodes.size {
    for link in problem.links {
      if hops[link.a] == round and hops[link.b] is none { hops[link.b] = round + 1 }
      if hops[link.b] == round and hops[link.a] is none { hops[link.a] = round + 1 }
    }
  }

  hops
}

fn without_limits(problem: Problem) -> Problem {
  Problem {
    ..problem,
    nodes: problem.nodes.map(node => Node { load: node.load }),
    cables: [Cable { capacity: Int.max_value(), price: 3 }],
    max_branch_load: none,
    max_depth: none,
  }
}

test "with no limits and one cable, every node in reach is joined at the lower bound" (seed: u64) {
  problem = without_limits(small_problem(seed, 30))
  tree = connect(problem)
  expect tree.cost == tree.lower_bound
  for node, hops in hops_to_hub(problem) { expect tree.unattached.has(node) == (hops is none) }
}

test "with only a depth limit, every node that's near enough is connected" (seed: u64) {
  limit = each(0..4)
  problem = Problem { ..without_limits(small_problem(seed, 30)), max_depth: limit }
  tree = connect(problem)
  for node, hops in hops_to_hub(problem) {
    expect tree.unattached.has(node) == not (hops is some(count) and count <= limit)
  }
}
