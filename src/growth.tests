import ../branchtree { Problem }
import ./samples { forest_of, parents, unit_problem }

fn grown(problem: Problem, parent_of: [Int]) -> List<Int> {
  var forest = forest_of(problem, parent_of)
  grow(edit forest)
  parents(forest)
}

test "growth goes on through the nodes that it attaches, up to a limit" {
  problem = unit_problem(4, [(0, 3, 1), (3, 2, 1), (2, 1, 1)])
  expect grown(problem, [-1; 4]) == [-1, 2, 3, 0]
  expect grown(Problem { ..problem, max_depth: 2 }, [-1; 4]) == [-1, -1, 3, 0]
}

test "a node takes the shallowest place, and then the lightest branch" {
  links = [(0, 1, 1), (0, 2, 1), (1, 3, 1), (4, 3, 1), (4, 1, 5), (4, 2, 9)]
  expect grown(unit_problem(5, links[..5]), [-1, 0, 0, 1, -1])[4] == 1
  expect grown(unit_problem(5, links), [-1, 0, 0, 1, -1])[4] == 2
}
