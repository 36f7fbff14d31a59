// Fields whose branches have hundreds of nodes. What these test is the time limit.

import branchtree
import ../bench/fields { open_field, scatter, with_hub_sockets }

test "a field of 1,000 nodes on a single string takes seconds" {
  set_time_limit(30s)
  var problem = open_field(scatter(1000), 1000)
  for edit node in problem.nodes { node.max_links = 2 }
  expect branchtree.connect(with_hub_sockets(problem, 1)).unattached.size <= 195
}
