// A problem in the form that the search reads it. Nothing here changes during a search.

part proofs/site_facts

import ../branchtree { Amount, Cable, Clash, Link, Problem, Quotes }
import ./cables
import ./link_set { LinkSet }
import ./rules

// What a link's cost is worked out from: its quote if it has one, and otherwise its length. The
// other is 0.
pub data Charge { length: Amount = 0, quote: Amount = 0 }

pub fn charge_for(link: Link, quote: Amount?) -> Charge {
  if quote is some(sum) { Charge { quote: sum } } else { Charge { length: link.length } }
}

// What the link costs with a cable of this price.
internal fn Charge.cost(self, price: Int) -> Int {
  proved require price >= 0 and @exact_cost(price) <= Int.max_value()
  claim never panics
  claim result == @exact_cost(price)

  @quote + @length * price
}

// A candidate link, as seen from one of its ends.
pub data Neighbor { node: Size, link: Size, charge: Charge }

pub type Site {
  pub readonly hub: Size,
  pub readonly loads: List<Int>,
  pub readonly sockets: List<Int>,
  // Each node's links, cheapest first at the base price. With no quotes, that's shortest first.
  pub readonly neighbors: List<List<Neighbor>>,
  // The lowest price above 0, or 1 if every cable is free.
  base_price: Amount,
  // For each node, whether any of its links has a quote to pay.
  has_quotes: List<Bool>,
  pub readonly links: List<Link>,
  // For each link, those that it can't be built with.
  pub readonly clashing: List<LinkSet>,
  pub readonly clash_count: Size,
  // The most that a branch can carry, given both its limit and the largest cable.
  pub readonly capacity: Int,
  pub readonly deepest: Int,
  // The cables that are the cheapest for some load, smallest first.
  pub readonly useful_cables: List<Cable>,
  pub readonly problem: ProofOnly<Problem>,
  pub readonly quotes: ProofOnly<Quotes>,
  pub readonly clashes: ProofOnly<List<Clash>>,
}
  claim @hub < @loads.size and @sockets.size == @loads.size and @neighbors.size == @loads.size
  claim @has_quotes.size == @loads.size
  claim @capacity >= 0 and @deepest >= 0
  claim every node in 0..@loads.size { @loads[node] >= 0 and @sockets[node] >= 0 }
  claim every node, row in @neighbors {
    every up in row { offers(@problem, @quotes, node, up.node, up.link, up.charge) }
  }
  claim @problem.nodes.size == @loads.size and @problem.hub == @hub
  claim stands_for(@problem, @quotes, @loads, @sockets, @capacity, @deepest)
  claim has_every_link(@problem, @neighbors)
  claim are_the_useful(@problem.cables, @useful_cables)
  claim knows_the_clashes(@problem, @clashes, @links, @clashing)

internal fn Site.new(problem: Problem, clashes: [Clash] = [], quotes: Quotes = Quotes()) -> Site {
  proved require rules.is_acceptable(problem, quotes) and rules.are_acceptable(problem, clashes)
  claim never panics
  claim terminates
  claim identical(result.problem, problem) and identical(result.clashes[..], clashes)
  claim identical(result.quotes, quotes)

  unlimited = Int.max_value()
  largest = problem.cables.map(cable => cable.capacity).max() else panic("there is a cable")
  base_price = problem.cables.map(cable => cable.price).filter(price => price > 0).min() else 1
  neighbors = neighbors_of_each(problem, quotes, base_price)
  has_quotes = neighbors.map(row => row.any(up => up.charge.quote > 0))
  Site {
    hub: problem.hub,
    loads: problem.nodes.map(node => Int(node.load)),
    sockets: problem.nodes.map(node => node.max_links else unlimited),
    neighbors,
    base_price,
    has_quotes,
    links: problem.links,
    clashing: clashing_with_each(problem, clashes),
    clash_count: clashes.size,
    capacity: min(largest, problem.max_branch_load else unlimited),
    deepest: problem.max_depth else unlimited,
    useful_cables: useful_among(problem.cables),
    problem: proof_only(problem),
    quotes: proof_only(quotes),
    clashes: proof_only(clashes),
  }
}

pub fn Site.node_count(self) -> Size { @loads.size }

// Whether a node has no socket to spare once it's linked to a parent, so nothing can hang from it.
internal fn Site.is_dead_end(self, node: Size) -> Bool {
  proved require node < @node_count()

  @sockets[node] < 2
}

// The price of the cheapest cable for a load. It never falls as the load grows.
internal fn Site.price(self, load: Int) -> Int {
  proved require load <= @capacity
  claim never panics
  claim result == cables.price_for(@problem.cables, load)

  spec chosen = cables.choice_for(@problem.cables, load)
  prove if chosen >= 0 {
    cables.is_cheapest_adequate(@problem.cables, @problem.cables[chosen].capacity, chosen)
  }

  for cable in @useful_cables {
    if cable.capacity >= load { return cable.price }
  }

  panic("the search never puts more on a link than the largest cable carries")
}

// A cost that none of a node's links is below, from this one on, with a cable of this price. A
// quote doesn't change with the price, so among quotes the links are only in order at the base one.
internal fn Site.least_cost_from(self, node: Size, up: Neighbor, price: Int) -> Int {
  proved require node < @node_count()
    and price >= 0
    and up.charge.exact_cost(price) <= Int.max_value()
  claim never panics
  claim 0 <= result <= up.charge.exact_cost(price)

  if not @has_quotes[node] { return up.charge.cost(price) }
  if price < @base_price { 0 } else { up.charge.cost(@base_price) }
}

fn neighbors_of_each(problem: Problem, quotes: Quotes, base_price: Int) -> List<List<Neighbor>> {
  proved require rules.is_acceptable(problem, quotes) and is_a_price(problem, base_price)
  claim result.size == problem.nodes.size and has_every_link(problem, result)
  claim every node, row in result {
    every up in row { offers(problem, quotes, node, up.node, up.link, up.charge) }
  }

  var neighbors = List.filled(problem.nodes.size, List<Neighbor>())
  for position, link in problem.links {
    invariant every at, done in problem.links[..position] {
      has_link(neighbors, done.a, done.b, at) and has_link(neighbors, done.b, done.a, at)
    }

    if link.a == link.b { continue }
    charge = charge_for(link, quotes.get(position))
    neighbors[link.a].push(Neighbor { node: link.b, link: position, charge })
    neighbors[link.b].push(Neighbor { node: link.a, link: position, charge })
  }

  prove every row in neighbors {
    every up in row { up.charge.exact_cost(base_price) <= Int.max_value() }
  } by {
    charge_fits(problem, quotes, up.link, base_price)
  }

  for edit row in neighbors {
    row.sort_by_int(neighbor => neighbor.charge.cost(base_price))
  }

  neighbors
}

fn clashing_with_each(problem: Problem, clashes: [Clash]) -> List<LinkSet> {
  proved require rules.are_acceptable(problem, clashes)
  claim result.size == problem.links.size and has_every_clash(clashes, result)

  // A list that's any longer takes more room than a bit for every link.
  most_listed = problem.links.size / 64
  var clashing = List.filled(problem.links.size, LinkSet.few([]))
  for clash in clashes {
    clashing[clash.first].add(clash.second, most_listed)
    clashing[clash.second].add(clash.first, most_listed)
  }

  clashing
}

fn useful_among(catalog: [Cable]) -> List<Cable> {
  claim are_the_useful(catalog, result)

  var useful = List<Cable>()
  for position, cable in catalog {
    invariant every kept in useful { is_useful(catalog, kept) }
    invariant every done in 0..position {
      if cables.is_cheapest_adequate(catalog, catalog[done].capacity, done) {
        useful.has(catalog[done])
      }
    }

    if cables.cheapest_for(catalog, cable.capacity) == position { useful.push(cable) }
  }

  useful.sort_by_int(cable => cable.capacity)
  useful
}
