import ../branchtree { Cable, Link, Node, Uplink }
import ./samples { clashes_of, quotes_of }

// The chain 0 - 1 - 2 meets each limit exactly, and node 3 is left out.
fn problem() -> Problem {
  Problem {
    nodes: [
      Node { max_links: 1 },
      Node { load: 2, max_links: 2 },
      Node { load: 3, max_links: 1 },
      Node { load: 1 },
    ],
    links: [
      Link { a: 0, b: 1, length: 10 },
      Link { a: 2, b: 1, length: 7 },
      Link { a: 2, b: 3, length: 7 },
    ],
    cables: [Cable { capacity: 3, price: 1 }, Cable { capacity: 9, price: 2 }],
    max_branch_load: 5,
    max_depth: 2,
  }
}

const inner = Uplink { parent: 0, link: 0, depth: 1, load: 5, cable: 1, cost: 20 }
const outer = Uplink { parent: 1, link: 1, depth: 2, load: 3, cable: 0, cost: 7 }

fn tree(first: Uplink? = inner, second: Uplink? = outer) -> Tree {
  cost = (first?.cost else 0) + (second?.cost else 0)
  Tree { uplinks: [none, first, second, none], unattached: [3], cost, lower_bound: 17 }
}

expect passes(problem(), tree())

test "a cycle, a stranded subtree, a wrong depth and a link that wasn't offered are caught" {
  expect not has_sound_paths(
    problem(),
    each(
      tree(first: Uplink { ..inner, parent: 2, link: 1, depth: 3 }),
      tree(first: none),
      tree(second: Uplink { ..outer, depth: 1 }),
      tree(second: Uplink { ..outer, link: 2 }),
      tree(second: Uplink { ..outer, link: 3 }),
    ),
  )
}

test "each limit is caught when it's one too low" {
  expect not passes(Problem { ..problem(), max_branch_load: 4 }, tree())
  expect not passes(Problem { ..problem(), max_depth: 1 }, tree())

  var tighter = problem()
  (node, sockets) = each((0, 0), (1, 1), (2, 0))
  tighter.nodes[node].max_links = sockets
  expect not passes(tighter, tree())
}

test "a link that doesn't cost its quote is caught" {
  quotes = quotes_of([(0, 45), (2, 9)])
  expect passes(problem(), tree(first: Uplink { ..inner, cost: 45 }), [], quotes)
  expect not passes(problem(), tree(), [], quotes)
}

test "a load that leaves out the nodes behind it is caught" {
  expect not passes(problem(), tree(first: Uplink { ..inner, load: 2, cable: 0, cost: 10 }))
}

test "a cable that's too thin, or dearer than it has to be, is caught" {
  expect not passes(problem(), tree(first: Uplink { ..inner, cable: 0, cost: 10 }))
  expect not passes(problem(), tree(second: Uplink { ..outer, cable: 1, cost: 14 }))
}

test "a wrong cost is caught" {
  expect not passes(problem(), tree(second: Uplink { ..outer, cost: 6 }))
  expect not passes(problem(), Tree { ..tree(), cost: 26 })
}

test "a wrong list of unattached nodes is caught" {
  expect not passes(problem(), Tree { ..tree(), unattached: each([], [0, 3], [2, 3], [3, 3]) })
}

// The same tree, with just enough of everything for node 3 to hang from node 2.
fn roomy_problem() -> Problem {
  var roomy = Problem { ..problem(), max_branch_load: 6, max_depth: 3 }
  roomy.nodes[2].max_links = 2
  roomy.nodes[3].max_links = 1
  roomy.cables[1].capacity = 6
  roomy
}

test "a node that's left out though it fits is caught" {
  expect not passes(roomy_problem(), tree())
  expect not passes(problem(), Tree {
    uplinks: [none, none, none, none],
    unattached: [1, 2, 3],
    cost: 0,
    lower_bound: 0,
  })
}

test "any one limit is reason enough to leave a node out" {
  var tighter = roomy_problem()
  match each(0..5) {
    0 => tighter.max_branch_load = 5
    1 => tighter.max_depth = 2
    2 => tighter.nodes[2].max_links = 1
    3 => tighter.nodes[3].max_links = 0
    else => tighter.cables[1].capacity = 5
  }

  expect passes(tighter, tree())
}

test "a clash is caught only if both of its links are built" {
  expect not passes(problem(), tree(), clashes_of([(1, 2), each((0, 1), (1, 0))]))
  expect passes(problem(), tree(), clashes_of([(1, 2), (2, 0)]))
}

test "a clash is reason enough to leave a node out, but only with a link that's built" {
  expect passes(roomy_problem(), tree(), clashes_of([each((0, 2), (2, 0))]))

  var roomy = roomy_problem()
  roomy.links.push(Link { a: 0, b: 2, length: 99 })
  expect not passes(roomy, tree(), clashes_of([(2, 3)]))
}
