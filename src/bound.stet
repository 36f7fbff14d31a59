// Works out a cost that no tree can beat.

part proofs/kruskal

import graph { UnionFind }
import ../branchtree { Link, Problem, Tree }
import ./rules

// The cost of the shortest tree over the given nodes, with no limits and the cheapest cable on
// every link. Links to other nodes are left out, since no tree over these could use them.
pub fn lower_bound(problem: Problem, is_included: [Bool]) -> Int {
  claim every rival: Tree {
    if rules.is_tree_over(problem, rival, is_included) { result <= rival.cost }
  }

  lowest_price = problem.cables.map(cable => cable.price).min() else panic("there is a cable")
  var links = problem.links.filter(link => is_included[link.a] and is_included[link.b])
  links.sort_by_int(link => link.length)

  // This is Kruskal's method. The one in graph only takes lengths of 32 bits.
  var joined = UnionFind.new(), cost = 0
  for done, link in links {
    invariant every node: Size { joined.smallest_in_set(node) == group_of(links, done, node) }

    invariant cost == length_taken(links, done) * lowest_price

    if joined.union(link.a, link.b) { cost += link.length * lowest_price }
  }

  prove every rival: Tree {
    if rules.is_tree_over(problem, rival, is_included) { cost <= rival.cost }
  } by {
    no_rival_is_cheaper(problem, rival, links, lowest_price)
  }

  cost
}
