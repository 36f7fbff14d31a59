import ../branchtree { Problem }
import ./samples { forest_of, parents, unit_problem }

fn traded(problem: Problem, parent_of: [Int]) -> List<Int> {
  var forest = forest_of(problem, parent_of)
  has_gained = trade(edit forest)
  expect has_gained == (parents(forest) != parent_of)
  parents(forest)
}

// Every node has two sockets, so each branch is a chain.
fn chains(node_count: Size, links: [(Int, Int, Int)]) -> Problem {
  var problem = unit_problem(node_count, links)
  for edit node in problem.nodes { node.max_links = 2 }
  problem
}

test "a spur is given up for a longer one, and not for one that's as long" {
  links = [(0, 1, 1), (1, 2, 1), (2, 3, 1), (1, 4, 9), (4, 5, 9), (5, 6, 9)]
  spur = [-1, 0, 1, 2, -1, -1, -1]
  expect traded(chains(7, links), spur) == [-1, 0, -1, -1, 1, 4, 5]
  expect traded(chains(7, links[..5]), spur) == spur
}

test "a heavy node is given up for two light ones" {
  var problem = Problem {
    ..unit_problem(5, [(0, 1, 1), (1, 2, 1), (1, 3, 1), (3, 4, 1)]),
    max_branch_load: 3,
  }

  problem.nodes[2].load = 2
  expect traded(problem, [-1, 0, 1, -1, -1]) == [-1, 0, -1, 1, 3]
}

// If 5 took 4's socket, the trade would only break even.
test "a node that leads nowhere doesn't get the socket that the way on needs" {
  links = [(0, 1, 1), (1, 2, 1), (2, 3, 1), (1, 4, 9), (4, 5, 1), (4, 6, 9), (6, 7, 9)]
  expect traded(chains(8, links), [-1, 0, 1, 2, -1, -1, -1, -1]) == [-1, 0, -1, -1, 1, -1, 4, 6]
}
