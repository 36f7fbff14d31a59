// Works out a cost that no tree can beat.

import graph { UnionFind }
import ../branchtree { Problem }

// The cost of the shortest tree over the given nodes, with no limits and the cheapest cable on
// every link. Links to other nodes are left out, since no tree over these could use them.
pub fn lower_bound(problem: Problem, is_included: [Bool]) -> Int {
  lowest_price = problem.cables.map(cable => cable.price).min() else panic("there is a cable")
  var links = problem.links.filter(link => is_included[link.a] and is_included[link.b])
  links.sort_by_int(link => link.length)

  // This is Kruskal's method. The one in graph only takes lengths of 32 bits.
  var joined = UnionFind.new(), cost = 0
  for link in links {
    if joined.union(link.a, link.b) { cost += link.length * lowest_price }
  }

  cost
}
