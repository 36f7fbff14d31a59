// Times the package on made-up fields of nodes, and prints how good each tree is. Its argument is
// the number of nodes.

import branchtree { Cable, Link, Node, Problem }
import random

data Point { x: Int, y: Int }

// Nodes that are scattered over a square, about 1,000 apart, with the hub in the middle.
fn scatter(count: Size) -> List<Point> {
  var rng = random.new(1)
  side = 1000 * count.isqrt()
  var points: List<Point> = [Point { x: side / 2, y: side / 2 }]
  for _ in 0..count {
    points.push(Point { x: rng.below(side), y: rng.below(side) })
  }

  points
}

fn link_between(points: [Point], a: Size, b: Size) -> Link {
  (dx, dy) = (points[a].x - points[b].x, points[a].y - points[b].y)
  Link { a, b, length: (dx * dx + dy * dy).isqrt() }
}

// Links the nodes that are within `reach` of each other, or within `hub_reach` of the hub.
fn links_within(points: [Point], reach: Int, hub_reach: Int) -> List<Link> {
  var links = List<Link>()
  by_x = List.filled_by(points.size - 1, i => i + 1).sorted_by(node => points[node].x)
  for position, a in by_x {
    to_hub = link_between(points, a, 0)
    if to_hub.length <= hub_reach { links.push(to_hub) }
    for b in by_x[position + 1..] {
      if points[b].x - points[a].x > reach { break }
      link = link_between(points, a, b)
      if link.length <= reach { links.push(link) }
    }
  }

  links
}

// Every node has a load of 1 and four sockets, and could be linked to the hub.
fn open_field(points: [Point], capacity: Size) -> Problem {
  var nodes = List.filled(points.size, Node { load: 1, max_links: 4 })
  nodes[0] = Node {}
  Problem {
    nodes,
    links: links_within(points, 2200, Int.max_value()),
    cables: [Cable { capacity, price: 1 }],
  }
}

fn scenarios(count: Size) -> List<(Text, Problem)> {
  points = scatter(count)
  side = 1000 * count.isqrt()

  var mixed = open_field(points, 30), rng = random.new(2)
  for edit node in mixed.nodes { node.load = 1 + rng.below(5) }
  mixed.cables += [Cable { capacity: 60, price: 2 }, Cable { capacity: 100, price: 3 }]

  // In a mesh, the hub has no more candidate links than any other node.
  mesh = Problem { ..open_field(points, count), links: links_within(points, 2200, 2200) }
  fair_share = count.ceil_div(mesh.links.count(link => link.b == 0))

  [
    ("branches of 10", open_field(points, 10)),
    ("branches of 100", open_field(points, 100)),
    ("no load limit", open_field(points, count)),
    ("depth of 5", Problem { ..open_field(points, count), max_depth: 5 }),
    ("mixed loads and cables", mixed),
    ("5% spare at the hub", with_hub_sockets(open_field(points, 20), count.ceil_div(19))),
    ("room for half", with_hub_sockets(open_field(points, 20), count / 40)),
    (
      "hub links only nearby",
      Problem { ..open_field(points, 50), links: links_within(points, 2200, side / 4) },
    ),
    ("mesh with a depth limit", Problem { ..mesh, max_depth: side / 2000 }),
    ("mesh with 10% spare", Problem { ..mesh, max_branch_load: fair_share * 11 / 10 }),
  ]
}

fn with_hub_sockets(take problem: Problem, sockets: Size) -> Problem {
  problem.nodes[problem.hub].max_links = sockets
  problem
}

fn main() -> u8 {
  [argument] = Env.args() else return usage()
  count = argument.to_int() else return usage()
  if count < 100 { return usage() }

  for (name, problem) in scenarios(count) {
    start = Clock.monotonic()
    tree = branchtree.connect(problem)
    elapsed = Clock.monotonic() - start
    ratio = (F64(tree.cost) / F64(tree.lower_bound)).to_fixed(3)
    outcome = "cost {tree.cost}, {ratio} times the bound, {tree.unattached.size} unattached"
    Console.print("{name.pad_end(24)} {outcome}, {elapsed.ms()} ms")
  }

  0
}

fn usage() -> u8 {
  Log.line("give a number of nodes, from 100 up")
  2
}
