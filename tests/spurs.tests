// Lines with spurs off them, where only sockets limit the tree.

import branchtree { Cable, Link, Node, Problem }

// Adds a chain of nodes that have two sockets each, and hangs it from a node that's there already.
fn add_chain(edit problem: Problem, from: Size, count: Size, length: Size) {
  for at in 0..count {
    node = problem.nodes.size
    problem.links.push(Link { a: if at == 0 { from } else { node - 1 }, b: node, length })
    problem.nodes.push(Node { load: 1, max_links: 2 })
  }
}

// The spurs hang from nodes 1, 2 and so on, and are nearer to them than the rest of the line is.
fn line_with_spurs(relays: Size, spurs: [Size], capacity: Size) -> Problem {
  var problem = Problem {
    nodes: [Node { load: 1, max_links: 2 }],
    links: [],
    cables: [Cable { capacity, price: 1 }],
  }

  add_chain(edit problem, 0, relays, length: 10)
  for at, count in spurs { add_chain(edit problem, at + 1, count, length: 1) }
  problem
}

test "two spurs don't cut off a line of 50" {
  tree = branchtree.connect(line_with_spurs(50, [3, 2], capacity: 100))
  expect tree.unattached == [51, 52, 53, 54, 55] and tree.cost == 500 and tree.lower_bound == 500
}

test "five spurs don't cut off a line of 200" {
  tree = branchtree.connect(line_with_spurs(200, [6, 5, 4, 3, 2], capacity: 1000))
  expect tree.unattached == List.filled_by(20, at => 201 + at)
  expect tree.cost == 2000 and tree.lower_bound == 2000
}
