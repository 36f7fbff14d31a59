import ../branchtree { Problem }
import ./samples { cables_of, forest_of, parents, unit_problem }

fn improved(problem: Problem, parent_of: [Int]) -> List<Int> {
  var forest = forest_of(problem, parent_of)
  improve(edit forest)
  parents(forest)
}

test "a subtree moves to a cheaper parent, if that has room" {
  problem = unit_problem(4, [(0, 1, 5), (0, 2, 9), (2, 3, 1), (1, 2, 6)])
  expect improved(problem, [-1, 0, 0, 2]) == [-1, 0, 1, 2]
  expect improved(Problem { ..problem, max_depth: 2 }, [-1, 0, 0, 2]) == [-1, 0, 0, 2]
}

test "a subtree is turned around if another of its nodes has the cheaper link" {
  problem = unit_problem(4, [(0, 1, 9), (1, 2, 1), (2, 3, 1), (3, 0, 8)])
  expect improved(problem, [-1, 0, 1, 2]) == [-1, 2, 3, 0]
}

test "a longer link is taken if it lets a thinner cable do" {
  problem = Problem {
    ..unit_problem(3, [(0, 1, 10), (1, 2, 1), (0, 2, 11)]),
    cables: cables_of([(1, 1), (2, 3)]),
  }

  expect improved(problem, [-1, 0, 1]) == [-1, 0, 0]
}

test "two full branches swap subtrees, though neither could move alone" {
  problem = Problem {
    ..unit_problem(5, [(0, 1, 1), (0, 2, 1), (1, 3, 9), (2, 4, 2), (2, 3, 1), (1, 4, 9)]),
    max_branch_load: 2,
  }

  expect improved(problem, [-1, 0, 0, 1, 2]) == [-1, 0, 0, 2, 1]
}

test "a swap that only breaks even isn't made" {
  problem = Problem {
    ..unit_problem(5, [(0, 1, 1), (0, 2, 1), (1, 3, 9), (2, 4, 2), (2, 3, 1), (1, 4, 10)]),
    max_branch_load: 2,
  }

  expect improved(problem, [-1, 0, 0, 1, 2]) == [-1, 0, 0, 1, 2]
}

test "a node is spliced into a chain that has no free socket" {
  var problem = unit_problem(4, [(0, 1, 1), (1, 2, 5), (0, 3, 9), (1, 3, 3), (3, 2, 10)])
  problem.nodes[1].max_links = 2
  expect improved(problem, [-1, 0, 1, 0]) == [-1, 0, 3, 1]
}

test "a node takes a dearer link, so that another can hang from it without being too deep" {
  problem = Problem {
    ..unit_problem(4, [(0, 1, 1), (1, 2, 1), (0, 2, 3), (0, 3, 9), (2, 3, 4)]),
    max_depth: 2,
  }

  expect improved(problem, [-1, 0, 1, 0]) == [-1, 0, 0, 2]
}

// With 4 cut away, the socket that it frees for 3 calls for a thicker cable, and 3's old place
// doesn't. The swap can't start from 4's side, as only the price keeps 4 from moving.
test "a swap is found even if its first half costs more than going back" {
  var problem = Problem {
    ..unit_problem(5, [(0, 1, 10), (0, 2, 1), (2, 3, 9), (1, 4, 1), (1, 3, 5), (2, 4, 1)]),
    cables: cables_of([(1, 1), (2, 2), (3, 99)]),
  }

  problem.nodes[1].max_links = 2
  expect improved(problem, [-1, 0, 0, 2, 1]) == [-1, 0, 0, 1, 2]
}
