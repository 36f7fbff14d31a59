// A problem in the form that the search reads it. Nothing here changes during a search.

import ../branchtree { Cable, Problem }
import ./cables

// A candidate link, as seen from one of its ends.
pub data Neighbor { node: Size, link: Size, length: Int }

pub type Site {
  pub readonly hub: Size,
  pub readonly loads: List<Int>,
  pub readonly sockets: List<Int>,
  // Each node's links, shortest first.
  pub readonly neighbors: List<List<Neighbor>>,
  // The most that a branch can carry, given both its limit and the largest cable.
  pub readonly capacity: Int,
  pub readonly deepest: Int,
  // The cables that are the cheapest for some load, smallest first.
  useful_cables: List<Cable>,
}

// The problem has to have passed input.validate.
pub fn Site.new(problem: Problem) -> Site {
  unlimited = Int.max_value()
  largest = problem.cables.map(cable => cable.capacity).max() else panic("there is a cable")
  Site {
    hub: problem.hub,
    loads: problem.nodes.map(node => Int(node.load)),
    sockets: problem.nodes.map(node => node.max_links else unlimited),
    neighbors: neighbors_of_each(problem),
    capacity: min(largest, problem.max_branch_load else unlimited),
    deepest: problem.max_depth else unlimited,
    useful_cables: useful_among(problem.cables),
  }
}

pub fn Site.node_count(self) -> Size { @loads.size }

// The price of the cheapest cable for a load. It never falls as the load grows.
pub fn Site.price(self, load: Int) -> Int {
  for cable in @useful_cables {
    if cable.capacity >= load { return cable.price }
  }

  panic("the search never puts more on a link than the largest cable carries")
}

fn neighbors_of_each(problem: Problem) -> List<List<Neighbor>> {
  var neighbors = List.filled(problem.nodes.size, List<Neighbor>())
  for position, link in problem.links {
    if link.a == link.b { continue }
    neighbors[link.a].push(Neighbor { node: link.b, link: position, length: link.length })
    neighbors[link.b].push(Neighbor { node: link.a, link: position, length: link.length })
  }

  for edit row in neighbors { row.sort_by_int(neighbor => neighbor.length) }
  neighbors
}

fn useful_among(catalog: [Cable]) -> List<Cable> {
  var useful = List<Cable>()
  for position, cable in catalog {
    if cables.cheapest_for(catalog, cable.capacity) == position { useful.push(cable) }
  }

  useful.sort_by_int(cable => cable.capacity)
  useful
}
