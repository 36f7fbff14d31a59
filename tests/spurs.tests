// Lines with spurs off them, where only sockets limit the tree.

import branchtree { Cable, Link, Node, Problem }
import random

// Adds a chain of nodes that have two sockets each, and hangs it from a node that's there already.
fn add_chain(edit problem: Problem, from: Size, count: Size, length: Size) {
  for at in 0..count {
    node = problem.nodes.size
    problem.links.push(Link { a: if at == 0 { from } else { node - 1 }, b: node, length })
    problem.nodes.push(Node { load: 1, max_links: 2 })
  }
}

// The spurs hang from nodes 1, 2 and so on, and are nearer to them than the rest of the line is.
fn line_with_spurs(relays: Size, spurs: [Size], capacity: Size) -> Problem {
  var problem = Problem {
    nodes: [Node { load: 1, max_links: 2 }],
    links: [],
    cables: [Cable { capacity, price: 1 }],
  }

  add_chain(edit problem, 0, relays, length: 10)
  for at, count in spurs { add_chain(edit problem, at + 1, count, length: 1) }
  problem
}

test "two spurs don't cut off a line of 50" {
  tree = branchtree.connect(line_with_spurs(50, [3, 2], capacity: 100))
  expect tree.unattached == [51, 52, 53, 54, 55] and tree.cost == 500 and tree.lower_bound == 500
}

test "five spurs don't cut off a line of 200" {
  tree = branchtree.connect(line_with_spurs(200, [6, 5, 4, 3, 2], capacity: 1000))
  expect tree.unattached == List.filled_by(20, at => 201 + at)
  expect tree.cost == 2000 and tree.lower_bound == 2000
}

// A line with up to 40 spurs, some of which are long, branch again or share a node. Each link leads
// from a lower number to a higher one.
fn drawn_line(edit rng: random.Rng) -> Problem {
  relays = 1 + rng.below(200)
  var problem = line_with_spurs(relays, [], capacity: 100_000)
  crowded = rng.below(relays)
  problem.nodes[crowded].max_links = 2 + rng.below(25)
  for _ in 0..rng.below(40) {
    from = [crowded, rng.below(relays), rng.below(problem.nodes.size)][rng.below(3)]
    count = 1 + rng.below(if rng.below(10) == 0 { 100 } else { 6 })
    add_chain(edit problem, from, count, length: rng.below(20))
  }

  for edit node in problem.nodes {
    node.load = rng.below(4)
    if rng.below(20) == 0 { node.max_links = [0, 1, 3, 3, 3, 3, 4, 4][rng.below(8)] }
  }

  problem
}

// The most nodes that could be connected behind a node that's at this depth.
fn most_behind(problem: Problem, node: Size, depth: Int) -> Int {
  if problem.max_depth == depth { return 0 }
  var counts = List<Int>()
  for link in problem.links {
    if link.a != node or problem.nodes[link.b].max_links == 0 { continue }
    counts.push(1 + most_behind(problem, link.b, depth + 1))
  }

  sockets = problem.nodes[node].max_links else panic("every node here has a limit")
  counts.sorted().last_items(sockets - Int(node != problem.hub)).sum()
}

test "a line with any spurs gets as many nodes as any tree could" (seed: u64) {
  var rng = random.new(seed)
  var problem = drawn_line(edit rng)
  if rng.below(4) == 0 { problem.max_depth = rng.below(100) }
  tree = branchtree.connect(problem)
  expect tree.uplinks.count(uplink => uplink is not none) == most_behind(problem, problem.hub, 0)
}

test "a spur at every one of 500 relays doesn't cut off the line" {
  // Each spur has three nodes, or fewer than the rest of the line has.
  spurs = List<Size>.filled_by(499, at => min(499 - at, 4) - 1)
  tree = branchtree.connect(line_with_spurs(500, spurs, capacity: 500))
  expect tree.cost == 5000
}
