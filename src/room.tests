import ../branchtree { Problem }
import ./samples { forest_of, parents, unit_problem }

fn with_room_made(problem: Problem, parent_of: [Int]) -> List<Int> {
  var forest = forest_of(problem, parent_of)
  attach_the_rest(edit forest)
  parents(forest)
}

// Branches 1 and 2 are full, and 3 has room for one more. Node 6 can only reach branch 1.
fn three_branches() -> Problem {
  links = [(0, 1, 1), (0, 2, 1), (0, 3, 1), (4, 1, 1), (5, 2, 1), (6, 1, 1), (4, 2, 9), (5, 3, 9)]
  Problem { ..unit_problem(7, links), max_branch_load: 2 }
}

test "spare capacity is passed along a chain of branches" {
  expect with_room_made(three_branches(), [-1, 0, 0, 0, 1, 2, -1]) == [-1, 0, 0, 0, 2, 3, 1]
}

test "a chain that leads nowhere changes nothing" {
  var problem = three_branches()
  problem.nodes[3].load = 2
  expect with_room_made(problem, [-1, 0, 0, 0, 1, 2, -1]) == [-1, 0, 0, 0, 1, 2, -1]
}

test "a node takes the socket of one that can hang from it" {
  var problem = unit_problem(3, [(0, 1, 1), (0, 2, 5), (1, 2, 5)])
  problem.nodes[0].max_links = 1
  problem.nodes[1].max_links = 1
  expect with_room_made(problem, [-1, 0, -1]) == [-1, 2, 0]
}

test "a neighbor that's too deep is brought nearer to the hub" {
  problem = Problem {
    ..unit_problem(4, [(0, 1, 1), (1, 2, 1), (2, 3, 1), (0, 2, 9)]),
    max_depth: 2,
  }

  expect with_room_made(problem, [-1, 0, 1, -1]) == [-1, 0, 0, 2]
}
