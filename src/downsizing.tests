import ./samples { cables_of, ring, unit_problem }

test "a cable is only a tighter limit if it's useful, and the nodes could fill it" {
  cables = cables_of([(9, 5), (4, 4), (3, 3), (2, 3), (1, 1)])
  expect smaller_capacities(Site(Problem { ..ring(), cables })) == [1, 3]
  expect smaller_capacities(Site(Problem { ..ring(), cables, max_branch_load: 3 })) == [1]
}

test "nor if the next size up costs less than a fifth more" {
  cables = cables_of([(1, 100), (2, 119), (3, 150), (4, 180)])
  expect smaller_capacities(Site(Problem { ..ring(), cables })) == [2, 3]
}

test "a feeder for each node takes both a socket and a link" {
  var star = unit_problem(3, [(0, 1, 1), (0, 2, 1)])
  expect has_a_feeder_each(Site(star))
  star.nodes[0].max_links = 1
  expect not has_a_feeder_each(Site(star))
  expect not has_a_feeder_each(Site(unit_problem(3, [(0, 1, 1), (0, 1, 1), (1, 2, 1)])))
}
