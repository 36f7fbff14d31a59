import ../branchtree { Cable, Problem }
import ./samples { forest_of, parents, unit_problem }

fn exchanged(problem: Problem, parent_of: [Int]) -> List<Int> {
  var forest = forest_of(problem, parent_of)
  is_cheaper = exchange(edit forest)
  expect is_cheaper == (parents(forest) != parent_of)
  parents(forest)
}

test "a dear chain is given up for a cheap one, a node at a time" {
  problem = Problem {
    ..unit_problem(6, [(0, 1, 1), (1, 2, 9), (2, 3, 9), (1, 4, 1), (4, 5, 1)]),
    max_branch_load: 3,
  }

  expect exchanged(problem, [-1, 0, 1, 2, -1, -1]) == [-1, 0, -1, -1, 1, 4]
}

test "a node can't hang from the one that it replaces" {
  problem = Problem { ..unit_problem(3, [(0, 1, 9), (1, 2, 1)]), max_branch_load: 1 }
  expect exchanged(problem, [-1, 0, -1]) == [-1, 0, -1]
}

// With 2, the link to the hub needs the thick cable, and with 3 it doesn't.
test "an exchange counts every cable that changes size" {
  var problem = Problem {
    ..unit_problem(4, [(0, 1, 10), (1, 2, 1), (1, 3, 5)]),
    cables: [Cable { capacity: 2, price: 1 }, Cable { capacity: 3, price: 2 }],
  }

  problem.nodes[2].load = 2
  start = each([-1, 0, 1, -1], [-1, 0, -1, 1])
  expect exchanged(problem, start) == [-1, 0, -1, 1]
}
