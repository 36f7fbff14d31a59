import ./samples { clashes_of, drawn_clashes, forest_of, parents, small_problem, unit_problem }
import ./site { Site }

// Neither 1 nor 2 alone is in the way of the chain 3 - 4 - 5.
test "two links are given up for one that clashes with both, if that leads to more nodes" {
  problem = unit_problem(6, [(0, 1, 1), (0, 2, 1), (0, 3, 9), (3, 4, 9), (4, 5, 9)])
  var forest = forest_of(problem, [-1, 0, 0, -1, -1, -1], clashes_of([(0, 2), (1, 2)]))
  rebuild(edit forest)
  expect parents(forest) == [-1, -1, -1, 0, 3, 4]
}

// Each node's other link clashes with the link that the other node has.
test "two links that block each other's replacements are both replaced" {
  problem = unit_problem(3, [(0, 1, 9), (0, 2, 9), (0, 1, 1), (0, 2, 1)])
  var forest = Forest(Site(problem, clashes_of([(0, 3), (1, 2)])))
  for node in [1, 2] { forest.hang(node, forest.site.neighbors[node][1]) }
  rebuild(edit forest)
  expect forest.cost == 2
}

fn score_of(forest: Forest) -> (Int, Int) {
  (forest.members.count(member => not member.is_attached), forest.cost)
}

test "a rebuilt tree never has fewer nodes, or as many at a higher cost" (seed: u64) {
  problem = small_problem(seed, 20)
  var forest = Forest(Site(problem, drawn_clashes(seed, problem)))
  growth.grow(edit forest)
  for _ in 0..2 {
    before = score_of(forest)
    rebuild(edit forest)
    expect score_of(forest) <= before
  }
}
