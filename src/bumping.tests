import ../branchtree { Problem }
import ./samples { forest_of, parents, unit_problem }

fn after_bumping(problem: Problem, parent_of: [Int]) -> List<Int> {
  var forest = forest_of(problem, parent_of)
  bump_in_the_rest(edit forest)
  parents(forest)
}

// The string 1 - 2 - 3 is full, and 4 has room for one node. Node 5 can only go between 1 and 3,
// and only 2 can reach 4.
fn two_strings() -> Problem {
  links = [(0, 1, 1), (1, 2, 1), (2, 3, 1), (0, 4, 1), (1, 3, 2), (1, 5, 1), (5, 3, 1), (2, 4, 9)]
  var problem = Problem { ..unit_problem(6, links), max_branch_load: 3 }
  for edit node in problem.nodes { node.max_links = 2 }
  problem.nodes[3].max_links = 1
  problem.nodes[4].load = 2
  problem
}

test "a node is bumped from the middle of a string" {
  expect after_bumping(two_strings(), [-1, 0, 1, 2, 0, -1]) == [-1, 0, 4, 5, 0, 1]
}

test "a chain that leads nowhere changes nothing" {
  var problem = two_strings()
  problem.nodes[4].max_links = 1
  expect after_bumping(problem, [-1, 0, 1, 2, 0, -1]) == [-1, 0, 1, 2, 0, -1]
}

test "a heavy node bumps a light one, when the room is split between two branches" {
  var problem = Problem {
    ..unit_problem(6, [(0, 1, 1), (1, 2, 1), (0, 3, 1), (3, 4, 1), (1, 5, 1), (2, 4, 1)]),
    max_branch_load: 3,
  }

  problem.nodes[5].load = 2
  expect after_bumping(problem, [-1, 0, 1, 0, 3, -1]) == [-1, 0, 4, 0, 3, 1]
}
