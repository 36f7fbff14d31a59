// Times the package on made-up fields of nodes, and prints how good each tree is. Its argument is
// the number of nodes.

import branchtree { Cable, Problem }
import random
import ./fields { links_within, open_field, scatter, with_hub_sockets }

fn scenarios(count: Size) -> List<(Text, Problem)> {
  points = scatter(count)
  side = 1000 * count.isqrt()

  var mixed = open_field(points, 30), rng = random.new(2)
  for edit node in mixed.nodes { node.load = 1 + rng.below(5) }
  mixed.cables += [Cable { capacity: 60, price: 2 }, Cable { capacity: 100, price: 3 }]

  // Most nodes can pass a cable on to just one other, and the rest can't at all.
  var strings = with_hub_sockets(open_field(points, 100), count / 50)
  for edit node in strings.nodes[1..] {
    node.max_links = if rng.below(10) < 3 { 1 } else { 2 }
  }

  // In a mesh, the hub has no more candidate links than any other node.
  mesh = Problem { ..open_field(points, count), links: links_within(points, 2200, 2200) }
  fair_share = count.ceil_div(mesh.links.count(link => link.b == 0))

  [
    ("branches of 10", open_field(points, 10)),
    ("branches of 100", open_field(points, 100)),
    ("no load limit", open_field(points, count)),
    ("depth of 5", Problem { ..open_field(points, count), max_depth: 5 }),
    ("mixed loads and cables", mixed),
    ("5% spare at the hub", with_hub_sockets(open_field(points, 20), count.ceil_div(19))),
    ("room for half", with_hub_sockets(open_field(points, 20), count / 40)),
    ("strings with dead ends", strings),
    (
      "hub links only nearby",
      Problem { ..open_field(points, 50), links: links_within(points, 2200, side / 4) },
    ),
    ("mesh with a depth limit", Problem { ..mesh, max_depth: side / 2000 }),
    ("mesh with 10% spare", Problem { ..mesh, max_branch_load: fair_share * 11 / 10 }),
  ]
}

fn main() -> u8 {
  [argument] = Env.args() else return usage()
  count = argument.to_int() else return usage()
  if count < 100 { return usage() }

  for (name, problem) in scenarios(count) {
    start = Clock.monotonic()
    tree = branchtree.connect(problem)
    elapsed = Clock.monotonic() - start
    ratio = (F64(tree.cost) / F64(tree.lower_bound)).to_fixed(3)
    outcome = "cost {tree.cost}, {ratio} times the bound, {tree.unattached.size} unattached"
    Console.print("{name.pad_end(24)} {outcome}, {elapsed.ms()} ms")
  }

  0
}

fn usage() -> u8 {
  Log.line("give a number of nodes, from 100 up")
  2
}
