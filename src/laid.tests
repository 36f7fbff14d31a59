import ./samples { parents, quotes_of, unit_problem }
import ./site { Site }

// The line runs against the nodes' order. Link 3 costs nothing either, but it has no quote.
test "only links that are quoted at 0 are laid, as far as the limits allow" {
  var problem = unit_problem(5, [(0, 3, 9), (3, 2, 9), (2, 1, 9), (0, 4, 0), (0, 4, 9)])
  (depth, last) = each((3, 2), (2, -1))
  problem.max_depth = depth
  quotes = quotes_of([(0, 0), (1, 0), (2, 0), (4, 1)])
  var forest = Forest(Site(problem, [], quotes))
  lay(edit forest, quotes)
  expect parents(forest) == [-1, last, 3, 0, -1]
}
