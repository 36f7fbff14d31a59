import ./src/samples { small_problem, unit_problem }

test "a tree gives each link its load, its cable and its cost" {
  tree = connect(Problem {
    ..unit_problem(5, [(0, 1, 10), (0, 2, 30), (2, 1, 5), (3, 0, 7)]),
    cables: [Cable { capacity: 2, price: 3 }, Cable { capacity: 1, price: 2 }],
  })

  expect tree == Tree {
    uplinks: [
      none,
      Uplink { parent: 0, link: 0, depth: 1, load: 2, cable: 0, cost: 30 },
      Uplink { parent: 1, link: 2, depth: 2, load: 1, cable: 1, cost: 10 },
      Uplink { parent: 0, link: 3, depth: 1, load: 1, cable: 1, cost: 14 },
      none,
    ],
    unattached: [4],
    cost: 54,
    lower_bound: 44,
  }
}

expect connect(unit_problem(1, []))
  == Tree { uplinks: [none], unattached: [], cost: 0, lower_bound: 0 }

expect connect(unit_problem(2, [(0, 2, 1)])) fails :unknown_node(0)

// connect panics if its tree breaks a rule.
test "small problems get a tree that keeps the rules" (seed: u64) {
  tree = connect(small_problem(seed, 30))
  expect tree.lower_bound <= tree.cost
}
