import ../branchtree { Problem }
import ./samples { forest_of, parents, unit_problem }

fn looked_ahead(problem: Problem, parent_of: [Int]) -> List<Int> {
  var forest = forest_of(problem, parent_of)
  has_gained = look_ahead(edit forest)
  expect has_gained == (parents(forest) != parent_of)
  parents(forest)
}

// The hub's one socket can go to 1 - 2, or to 3 - 4 - 5.
fn two_ways() -> Problem {
  var problem = unit_problem(6, [(0, 1, 9), (1, 2, 9), (0, 3, 1), (3, 4, 1), (4, 5, 1)])
  problem.nodes[0].max_links = 1
  problem
}

const first_way = [-1, 0, 1, -1, -1, -1]

test "a socket goes to the way with more nodes, and stays where it is at a tie" {
  expect looked_ahead(two_ways(), first_way) == [-1, -1, -1, 0, 3, 4]
  expect looked_ahead(Problem { ..two_ways(), max_depth: 2 }, first_way) == first_way
}

test "a plan that a load limit spoils is undone" {
  var problem = Problem { ..two_ways(), max_branch_load: 2 }
  problem.nodes[3].load = each(1, 2)
  expect looked_ahead(problem, first_way) == first_way
}
