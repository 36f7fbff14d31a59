// Problems at the edges: numbers near the top of their range, and limits that leave no slack.

import branchtree { Cable, Link, Node, Problem }
import random
import ../src/samples { small_problem, unit_problem }

test "any problem is either refused or solved, without a panic" (problem: Problem) {
  tree = branchtree.connect(problem) catch _ { return }
  expect tree.lower_bound <= tree.cost
}

test "the largest units that fit give the same tree" (seed: u64) {
  small = small_problem(seed, 12)
  longest = small.links.map(link => Int(link.length)).max() else 0
  dearest = small.cables.map(cable => Int(cable.price)).max() else 0
  length_scale =
    Int.max_value() / (max(longest, 1) * max(dearest, 1) * max(small.nodes.size - 1, 1))
  load_scale = Int.max_value() / (3 * small.nodes.size)

  var large = copy small
  for edit link in large.links { link.length *= length_scale }
  for edit node in large.nodes { node.load *= load_scale }
  for edit cable in large.cables { cable.capacity *= load_scale }
  large.max_branch_load = small.max_branch_load.map(limit => limit * load_scale)

  (expected, tree) = (branchtree.connect(small), branchtree.connect(large))
  expect tree.uplinks.map(uplink => uplink?.link) == expected.uplinks.map(uplink => uplink?.link)
  expect tree.cost == expected.cost * length_scale
}

test "a limit of zero leaves every node out" {
  var problem = unit_problem(3, [(0, 1, 1), (1, 2, 1)])
  match each(0..4) {
    0 => problem.max_depth = 0
    1 => problem.max_branch_load = 0
    2 => problem.nodes[0].max_links = 0
    else => problem.cables[0].capacity = 0
  }

  tree = branchtree.connect(problem)
  expect tree.unattached == [1, 2] and tree.cost == 0 and tree.lower_bound == 0
}

test "a node that's too heavy is left out, and the others go around it" {
  var problem = unit_problem(4, [(0, 1, 1), (1, 2, 1), (0, 3, 5), (3, 2, 5)])
  problem.nodes[1].load = 5
  tree = branchtree.connect(problem)
  expect tree.unattached == [1] and tree.cost == 10 and tree.lower_bound == 10
}

test "the hub's own load counts toward nothing" {
  var problem = unit_problem(2, [(0, 1, 1)])
  problem.nodes[0].load = Int.max_value()
  expect branchtree.connect(problem).unattached == []
}

test "48 nodes fill six chains of eight exactly, when any two can be linked" {
  var rng = random.new(u64(each(0..5))), links = List<Link>()
  for a in 0..49 {
    for b in 0..a { links.push(Link { a, b, length: rng.below(1000) }) }
  }

  tree = branchtree.connect(Problem {
    nodes: [Node { max_links: 6 }] + List.filled(48, Node { load: 1, max_links: 2 }),
    links,
    cables: [Cable { capacity: 8, price: 1 }],
  })

  expect tree.unattached == []
}

test "a grid is divided into four equal branches, though only four nodes can reach the hub" {
  var rng = random.new(u64(each(0..5))), links = List<(Int, Int, Int)>()
  for node in 0..121 {
    if node % 11 < 10 { links.push((node, node + 1, 1 + rng.below(9))) }
    if node < 110 { links.push((node, node + 11, 1 + rng.below(9))) }
  }

  problem = Problem { ..unit_problem(121, links), hub: 60, max_branch_load: 30 }
  expect branchtree.connect(problem).unattached == []
}
