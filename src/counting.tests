import ../branchtree { Problem }
import ./samples { ring, small_problem }

fn with_sockets(sockets: [Size]) -> Problem {
  var problem = ring()
  for at, edit node in problem.nodes { node.max_links = sockets[at] }
  problem
}

test "a site can't be full if its branches can't carry every node" {
  expect could_be_full(Site(Problem { ..ring(), max_branch_load: 2 }))
  expect not could_be_full(Site(Problem { ..ring(), max_branch_load: 1 }))
}

test "nor if it's short of sockets" {
  expect could_be_full(Site(with_sockets([1, 2, 2, 1])))
  expect not could_be_full(Site(with_sockets([1, 2, 1, 1])))
  expect not could_be_full(Site(with_sockets([2, 2, 2, 0])))
}

test "nor if a node is too far away, or behind dead ends" {
  expect could_be_full(Site(Problem { ..ring(), max_depth: 2 }))
  expect not could_be_full(Site(Problem { ..ring(), max_depth: 1 }))
  expect not could_be_full(Site(with_sockets([2, 1, 2, 1])))
}

test "the lightest nodes are counted first, and the hub's load isn't" {
  var problem = ring()
  for at, edit node in problem.nodes { node.load = [9, 4, 2, 3][at] }
  expect [1, 2, 3, 4, 5].map(capacity => most_nodes(Site(problem), capacity)) == [0, 1, 2, 2, 3]
}

test "no tree that's found beats the counts" (seed: u64) {
  problem = small_problem(seed, 8)
  site = Site(problem)
  connected = branchtree.connect(problem).uplinks.count(uplink => uplink is not none)
  expect connected <= most_nodes(site, site.capacity)
  if 0 < connected == problem.nodes.size - 1 { expect could_be_full(site) }
}
