// Small problems for tests. Their numbers are small, so that limits bind and costs tie.

import random
import ../branchtree { Cable, Clash, Link, Node, Problem, Quotes, Tree }
import ./forest { Forest }
import ./site { Site }

// A problem with up to `most_nodes` nodes. Each kind of limit is there about half of the time, and
// the links run from a few, which leave nodes cut off, to several between the same two nodes.
pub fn small_problem(seed: u64, most_nodes: Size) -> Problem {
  var rng = random.new(seed)
  count = 1 + rng.below(most_nodes)
  has_sockets = rng.below(2) == 0
  var nodes = List<Node>(), links = List<Link>(), cables = List<Cable>()
  for _ in 0..count {
    sockets = [0, 1, 2, 2, 2, 2, 3, 3, 3, 4][rng.below(10)]
    nodes.push(Node { load: rng.below(4), max_links: if has_sockets { sockets } else { none } })
  }

  for _ in 0..count + rng.below(3 * count) {
    links.push(Link { a: rng.below(count), b: rng.below(count), length: rng.below(20) })
  }

  for _ in 0..=rng.below(3) {
    cables.push(Cable { capacity: 1 + rng.below(2 * count), price: rng.below(6) })
  }

  Problem {
    nodes,
    links,
    cables,
    hub: rng.below(count),
    max_branch_load: if rng.below(2) == 0 { rng.below(2 * count) } else { none },
    max_depth: if rng.below(2) == 0 { rng.below(5) } else { none },
  }
}

// From no clashes up to about two for each link. They come in either order, and may be repeated.
pub fn drawn_clashes(seed: u64, problem: Problem) -> List<Clash> {
  var rng = random.stream(seed, 1), clashes = List<Clash>()
  count = problem.links.size
  for _ in 0..rng.below(2 * count) {
    (first, second) = (rng.below(count), rng.below(count))
    if first != second { clashes.push(Clash { first, second }) }
  }

  clashes
}

// Quotes for a few of the links, or for up to all of them. They're about what links cost anyway.
pub fn drawn_quotes(seed: u64, problem: Problem) -> Quotes {
  var rng = random.stream(seed, 2), quotes = Quotes()
  one_in = 1 + rng.below(5)
  for link in 0..problem.links.size {
    if rng.below(one_in) == 0 { quotes[link] = rng.below(60) }
  }

  quotes
}

pub fn quotes_of(pairs: [(Int, Int)]) -> Quotes {
  var quotes = Quotes()
  for (link, quote) in pairs { quotes[link] = quote }
  quotes
}

pub fn clashes_of(pairs: [(Int, Int)]) -> List<Clash> {
  pairs.map(((first, second)) => Clash { first, second })
}

// Each pair is (capacity, price).
pub fn cables_of(pairs: [(Int, Int)]) -> List<Cable> {
  pairs.map(((capacity, price)) => Cable { capacity, price })
}

// A hub at position 0, and nodes with a load of 1. Each link is (a, b, length). The only cable can
// carry everything, at a price of 1.
pub fn unit_problem(node_count: Size, links: [(Int, Int, Int)]) -> Problem {
  Problem {
    nodes: List.filled(node_count, Node { load: 1 }),
    links: links.map(((a, b, length)) => Link { a, b, length }),
    cables: [Cable { capacity: node_count, price: 1 }],
  }
}

// A unit problem with these cables, and with as many nodes as its links call for.
pub fn problem_of(links: [(Int, Int, Int)], cables: [(Int, Int)] = [(10, 1)]) -> Problem {
  node_count = 1 + (links.map(((a, b, _)) => max(a, b)).max() else 0)
  Problem { ..unit_problem(node_count, links), cables: cables_of(cables) }
}

// The hub and three nodes, each linked to the next.
pub fn ring() -> Problem {
  unit_problem(4, [(0, 1, 1), (1, 2, 1), (2, 3, 1), (3, 0, 1)])
}

// The positions of the links that are built, in order.
pub fn links_of(tree: Tree) -> List<Size> {
  tree.uplinks.filter_map(uplink => uplink?.link).sorted()
}

// Each node's parent, or -1 if it has none.
pub fn parents(forest: Forest) -> List<Int> {
  forest.members.map(member => member.up?.node else -1)
}

// A forest in which each node has the given parent, or is loose if that's -1. Each parent has to
// come before its children.
pub fn forest_of(
  problem: Problem,
  parent_of: [Int],
  clashes: [Clash] = [],
  quotes: Quotes = Quotes(),
) -> Forest {
  var forest = Forest(Site(problem, clashes, quotes))
  for node, parent in parent_of {
    if forest.site.neighbors[node].first_where(up => up.node == parent) is some(up) {
      forest.hang(node, up)
    }
  }

  forest.commit()
  expect parents(forest) == parent_of
  forest
}
