// How a Site stands for its problem.

part of site

pub spec fn Charge.exact_cost(self, price: Int) -> Int { @quote + @length * price }

// Whether the problem has a link at this position, with this charge, between two different nodes.
pub spec fn offers(
  problem: Problem,
  quotes: Quotes,
  a: Int,
  b: Int,
  link: Int,
  charge: Charge,
) -> Bool {
  0 <= a < problem.nodes.size
    and 0 <= b < problem.nodes.size
    and a != b
    and 0 <= link < problem.links.size
    and rules.joins(problem.links[link], a, b)
    and charge == charge_for(problem.links[link], quotes.get(link))
}

// Whether this is a cable's price, or the 1 that stands in when every cable is free.
pub spec fn is_a_price(problem: Problem, price: Int) -> Bool {
  price == 1 or any cable in problem.cables { cable.price == price }
}

pub proof fn charge_fits(problem: Problem, quotes: Quotes, at: Size, price: Int) {
  require rules.is_acceptable(problem, quotes), is_a_price(problem, price)
  require at < problem.links.size, problem.links[at].a != problem.links[at].b
  claim charge_for(problem.links[at], quotes.get(at)).exact_cost(price) <= Int.max_value()
}

pub spec fn stands_for(
  problem: Problem,
  quotes: Quotes,
  loads: [Int],
  sockets: [Int],
  capacity: Int,
  deepest: Int,
) -> Bool {
  opaque

  rules.is_acceptable(problem, quotes)
    and loads.size == problem.nodes.size
    and sockets.size == problem.nodes.size
    and (every position, node in problem.nodes {
      loads[position] == node.load and sockets[position] == (node.max_links else Int.max_value())
    })
    and deepest == (problem.max_depth else Int.max_value())
    and (any cable in problem.cables { capacity <= cable.capacity })
    and (if problem.max_branch_load is some(limit) { capacity <= limit })
    and ((problem.max_branch_load is some(limit) and capacity == limit)
      or every cable in problem.cables { cable.capacity <= capacity })
}

pub spec fn has_every_link(problem: Problem, neighbors: [List<Neighbor>]) -> Bool {
  opaque

  every at, link in problem.links {
    has_link(neighbors, link.a, link.b, at) and has_link(neighbors, link.b, link.a, at)
  }
}

pub spec fn has_link(neighbors: [List<Neighbor>], a: Int, b: Int, link: Int) -> Bool {
  a == b
    or (0 <= a < neighbors.size and any up in neighbors[a] { up.node == b and up.link == link })
}

pub spec fn knows_the_clashes(
  problem: Problem,
  clashes: [Clash],
  links: [Link],
  clashing: [LinkSet],
) -> Bool {
  opaque

  rules.are_acceptable(problem, clashes)
    and identical(links, problem.links[..])
    and clashing.size == links.size
    and has_every_clash(clashes, clashing)
}

spec fn has_every_clash(clashes: [Clash], clashing: [LinkSet]) -> Bool {
  opaque

  every link, row in clashing {
    every other: Int { row.has(other) == rules.is_clash(clashes, link, other) }
  }
}

spec fn are_the_useful(catalog: [Cable], useful: [Cable]) -> Bool {
  opaque

  (every cable in useful { is_useful(catalog, cable) })
    and (every at, cable in catalog {
      if cables.is_cheapest_adequate(catalog, cable.capacity, at) { useful.has(cable) }
    })
    and every j in 0..useful.size {
      every i in 0..j { useful[i].capacity <= useful[j].capacity }
    }
}

spec fn is_useful(catalog: [Cable], cable: Cable) -> Bool {
  catalog.has(cable) and every other in catalog {
    other.capacity < cable.capacity or other.price >= cable.price
  }
}
