import ../branchtree { Problem }
import ./samples { clashes_of, forest_of, parents, unit_problem }

// Node 1 hangs from the hub, and node 2 has a link to each of them.
fn triangle() -> Problem { unit_problem(3, [(0, 1, 1), (1, 2, 1), (0, 2, 5)]) }

test "a node is attached by a link only if no limit or clash rules that out" {
  (problem, pairs, parent) = each<(Problem, List<(Int, Int)>, Int)>(
    (triangle(), [], 1),
    (triangle(), [(0, 1)], -1),
    (Problem { ..triangle(), max_depth: 1 }, [], -1),
    (Problem { ..triangle(), max_branch_load: 1 }, [], -1),
  )
  var forest = forest_of(problem, [-1, 0, -1], clashes_of(pairs))
  expect attach_if_it_fits(edit forest, 2, forest.site.neighbors[2][0]) == (parent == 1)
  expect parents(forest) == [-1, 0, parent]
}

test "a node that's in the tree stays where it is" {
  var forest = forest_of(triangle(), [-1, 0, 0])
  expect not attach_if_it_fits(edit forest, 2, forest.site.neighbors[2][0])
  expect parents(forest) == [-1, 0, 0]
}
