// Works out a cost that no tree can beat.

part proofs/kruskal

import graph { UnionFind }
import ../branchtree { Link, Problem, Tree }
import ./rules

// The cost of the shortest tree over the given nodes, with no limits and the cheapest cable on
// every link. Links to other nodes are left out, since no tree over these could use them.
internal fn lower_bound(problem: Problem, is_included: [Bool]) -> Int {
  proved require rules.is_acceptable(problem) and problem.nodes.size < rules.node_limit
  proved require is_included.size == problem.nodes.size
  proved require any tree: Tree { rules.is_tree_over(problem, tree, is_included) }
  claim never panics
  claim terminates
  claim result >= 0
  claim every rival: Tree {
    if rules.is_tree_over(problem, rival, is_included) { result <= rival.cost }
  }

  lowest_price = problem.cables.map(cable => cable.price).min() else panic("there is a cable")
  var links = problem.links.filter(link => is_included[link.a] and is_included[link.b])
  links.sort_by_int(link => link.length)

  spec total = length_taken(links, links.size) * lowest_price
  prove every rival: Tree {
    if rules.is_tree_over(problem, rival, is_included) { total <= rival.cost }
  } by {
    no_rival_is_cheaper(problem, rival, links, lowest_price)
  }

  // Some tree costs at least that much, so no part of it overflows.
  prove total <= Int.max_value()

  // This is Kruskal's method. The one in graph only takes lengths of 32 bits.
  var joined = UnionFind.new(), cost = 0
  for done, link in links {
    invariant every node: Size { joined.smallest_in_set(node) == group_of(links, done, node) }

    invariant cost == length_taken(links, done) * lowest_price

    proof length_only_grows(links, done + 1, links.size)
    prove length_taken(links, done + 1) * lowest_price <= total
    if joined.union(link.a, link.b) { cost += link.length * lowest_price }
  }

  cost
}
