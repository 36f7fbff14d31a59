import ../branchtree { Cable, Problem }
import ./samples { forest_of, quotes_of, unit_problem }

// The branch 1, 2, 3 forks into 4 and 5, and is full. Node 6 is loose, with links to these nodes.
fn obstacles_for(neighbors: [Int]) -> List<Size> {
  branch = [(0, 1, 1), (1, 2, 1), (2, 3, 1), (3, 4, 1), (3, 5, 1)]
  links = neighbors.map(node => (6, node, 1)) + branch
  problem = Problem { ..unit_problem(7, links), max_branch_load: 5 }
  forest = forest_of(problem, [-1, 0, 1, 2, 3, 3, -1])
  piece = places.piece_at(forest, 6)
  in_the_way_of(forest, piece, blocked_links(forest, piece, Int.max_value()))
}

test "a subtree is only in the way if cutting it would leave a node to hang from" {
  expect obstacles_for([4]) == [5]
  expect obstacles_for([4, 5]) == [4, 5]
  expect obstacles_for([4, 2]) == [4, 5, 3]
  expect obstacles_for([1, 5]) == [4, 5, 3, 2]
}

// Node 2 needs the thick cable, so its first link costs 70, and the quoted one after it costs 45.
test "a blocked link with a quote is found behind one that's over the budget" {
  var problem = unit_problem(3, [(0, 1, 1), (0, 2, 10), (0, 2, 10)])
  problem.cables = [Cable { capacity: 1, price: 2 }, Cable { capacity: 2, price: 7 }]
  problem.nodes[0].max_links = 1
  problem.nodes[2].load = 2
  forest = forest_of(problem, [-1, 0, -1], [], quotes_of([(2, 45)]))
  expect blocked_links(forest, places.piece_at(forest, 2), 50).map(link => link.up.link) == [2]
}
