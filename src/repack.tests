import ./samples { drawn_clashes, forest_of, parents, small_problem, unit_problem }

// Two branches of two, where 3 and 4 are dead ends and can't share one.
test "each branch gets one of the dead ends" {
  var problem = unit_problem(5, [(0, 1, 1), (1, 2, 1), (0, 2, 9), (0, 3, 1), (1, 3, 9), (2, 4, 9)])
  problem.max_branch_load = 2
  for at, edit node in problem.nodes { node.max_links = [2, 2, 2, 1, 1][at] }
  var forest = forest_of(problem, [-1, 0, 1, 0, -1])
  expect repack(edit forest)
  expect parents(forest) == [-1, 0, 0, 1, 2]
}

test "each branch gets its share of the heavy nodes" {
  var problem = unit_problem(5, [(0, 1, 1), (1, 2, 1), (0, 3, 1), (1, 3, 9), (0, 4, 1), (2, 4, 9)])
  problem.max_branch_load = 5
  problem.nodes[0].max_links = 2
  for at, edit node in problem.nodes { node.load = [0, 2, 2, 3, 3][at] }
  var forest = forest_of(problem, [-1, 0, 1, 0, -1])
  expect repack(edit forest)
  expect forest.branches().map(top => forest.members[top].load) == [5, 5]
}

test "a repacked tree has more nodes, or is just as it was" (seed: u64) {
  for offset in 0..20 {
    problem = small_problem(seed +% u64(offset), 8)
    var forest = Forest(Site(problem, drawn_clashes(seed, problem)))
    growth.grow(edit forest)
    before = parents(forest)
    if repack(edit forest) {
      expect parents(forest).count(parent => parent < 0) < before.count(parent => parent < 0)
    } else {
      expect parents(forest) == before
    }
  }
}
