// Works out a cost that no tree can beat.

part proofs/kruskal

import graph { UnionFind }
import ../branchtree { Amount, Cable, Link, Problem, Quotes, Tree, Uplink }
import ./rules
import ./site { charge_fits, charge_for }

// A link's ends, and the least that it can cost.
data Span { a: Size, b: Size, cost: Amount }

// The cost of the cheapest tree over the given nodes, with no limits and the cheapest cable on
// every link. Links to other nodes are left out, since no tree over these could use them.
internal fn lower_bound(problem: Problem, quotes: Quotes, is_included: [Bool]) -> Int {
  proved require rules.is_acceptable(problem, quotes) and problem.nodes.size < rules.node_limit
  proved require is_included.size == problem.nodes.size
  proved require any tree: Tree { rules.is_tree_over(problem, quotes, tree, is_included) }
  claim never panics
  claim terminates
  claim result >= 0
  claim every rival: Tree {
    if rules.is_tree_over(problem, quotes, rival, is_included) { result <= rival.cost }
  }

  var links = spans_among(problem, quotes, is_included)
  links.sort_by_int(link => link.cost)

  spec total = cost_taken(links, links.size)
  prove every rival: Tree {
    if rules.is_tree_over(problem, quotes, rival, is_included) { total <= rival.cost }
  } by {
    spans_cover(problem, quotes, is_included, links, rival)
    no_rival_is_cheaper(problem, quotes, rival, links)
  }

  // Some tree costs at least that much, so no part of it overflows.
  prove total <= Int.max_value()

  // This is Kruskal's method. The one in graph only takes lengths of 32 bits.
  var joined = UnionFind.new(), cost = 0
  for done, link in links {
    invariant every node: Size { joined.smallest_in_set(node) == group_of(links, done, node) }

    invariant cost == cost_taken(links, done)

    proof cost_only_grows(links, done + 1, links.size)
    if joined.union(link.a, link.b) { cost += link.cost }
  }

  cost
}

fn spans_among(problem: Problem, quotes: Quotes, is_included: [Bool]) -> List<Span> {
  proved require rules.is_acceptable(problem, quotes) and is_included.size == problem.nodes.size
  claim never panics
  claim terminates
  claim are_among(result, is_included)
  claim has_spans(problem, quotes, is_included, result, problem.links.size)

  lowest_price = problem.cables.map(cable => cable.price).min() else panic("there is a cable")
  var spans = List<Span>()
  for position, link in problem.links {
    invariant has_spans(problem, quotes, is_included, spans, position)

    if link.a == link.b or not is_included[link.a] or not is_included[link.b] { continue }
    proof charge_fits(problem, quotes, position, lowest_price)
    cost = charge_for(link, quotes.get(position)).cost(lowest_price)
    spans.push(Span { a: link.a, b: link.b, cost })
  }

  spans
}
