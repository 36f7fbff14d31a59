// Cables a small wind farm to its substation with no cables crossing, and prints the plan.

import branchtree { Cable, Link, Node, Position, Problem, Tree }

// The units are metres, megawatts and euros.
data Spot { name: Text, east: Int, north: Int }

const longest_link = 2500
const cable_names: List<Text> = ["95 mm2", "240 mm2"]

// The substation comes first, since node 0 is the hub unless a problem names another.
fn spots() -> List<Spot> {
  var all: List<Spot> = [Spot { name: "substation", east: 0, north: 0 }]
  for row, letter in ["A", "B", "C"] {
    for column in 1..=4 {
      all.push(Spot { name: "{letter}{column}", east: 900 * column, north: 1100 * (row - 1) })
    }
  }

  // This one is too far out for any link.
  all + [Spot { name: "D1", east: 9000, north: 0 }]
}

fn candidate_links(farm: [Spot]) -> List<Link> {
  var links = List<Link>()
  for a, from in farm {
    for b, to in farm[..a] {
      length = ((from.east - to.east).pow(2) + (from.north - to.north).pow(2)).isqrt()
      if length <= longest_link { links.push(Link { a, b, length }) }
    }
  }

  links
}

fn print_plan(farm: [Spot], tree: Tree) {
  for node, slot in tree.uplinks {
    uplink = slot else continue
    route = "{farm[node].name} to {farm[uplink.parent].name}"
    Console.print("{route.pad_end(17)} {uplink.load} MW on {cable_names[uplink.cable]}")
  }

  for node in tree.unattached { Console.print("{farm[node].name} wasn't attached") }
  Console.print("Cost: {tree.cost.with_commas()} (lower bound: {tree.lower_bound.with_commas()})")
}

fn main() {
  farm = spots()
  substation = Node { max_links: 3 }
  turbine = Node { load: 10, max_links: 3 }
  problem = Problem {
    nodes: [substation] + List.filled(farm.size - 1, turbine),
    links: candidate_links(farm),
    cables: [Cable { capacity: 30, price: 200 }, Cable { capacity: 60, price: 320 }],
    max_branch_load: 50,
    max_depth: 4,
  }

  positions = farm.map(spot => Position { x: spot.east, y: spot.north })
  crossings = branchtree.crossings(positions, problem.links)
  print_plan(farm, branchtree.connect_avoiding(problem, crossings))
}
