import ../branchtree { Link, Node }
import ./samples { cables_of, drawn_quotes, quotes_of, small_problem, unit_problem }

fn with_cables(catalog: [Cable], limit: Size? = none) -> Site {
  Site(Problem { nodes: [Node {}], links: [], cables: catalog, max_branch_load: limit })
}

test "a price is that of the cheapest adequate cable" (first: (u8, u8), rest: List<(u8, u8)>) {
  catalog = cables_of((rest + [first]).map(pair => (Int(pair.0), Int(pair.1))))
  site = with_cables(catalog)
  for load in 0..=site.capacity {
    expect catalog.filter(cable => cable.capacity >= load).map(cable => Int(cable.price)).min()
      == site.price(load)
  }
}

test "a branch is limited by the largest cable, and by its own limit" {
  catalog = [Cable { capacity: 8, price: 2 }, Cable { capacity: 3, price: 1 }]
  expect with_cables(catalog).capacity == 8
  expect with_cables(catalog, 9).capacity == 8
  expect with_cables(catalog, 7).capacity == 7
}

test "a node's links come shortest first, without those to itself" {
  site = Site(Problem {
    nodes: [Node {}, Node {}],
    links: [(0, 1, 9), (1, 1, 1), (1, 0, 4)].map(((a, b, length)) => Link { a, b, length }),
    cables: [Cable { capacity: 1, price: 1 }],
  })

  expect site.neighbors[1] == [
    Neighbor { node: 0, link: 2, charge: Charge { length: 4 } },
    Neighbor { node: 0, link: 0, charge: Charge { length: 9 } },
  ]
}

test "a link with a quote goes among the others by its cost, and not by its length" {
  var problem = unit_problem(2, [(0, 1, 9), (0, 1, 1), (0, 1, 4)])
  problem.cables = cables_of([(0, 0), (10, 10), (30, 30)])
  site = Site(problem, [], quotes_of([(1, 50)]))
  expect site.neighbors[1].map(up => up.link) == [2, 1, 0]
}

test "no later link costs less than the least cost, with any cable" (seed: u64) {
  problem = small_problem(seed, 12)
  site = Site(problem, [], drawn_quotes(seed, problem))
  for cable in problem.cables {
    for node, row in site.neighbors {
      for at, up in row {
        least = site.least_cost_from(node, up, cable.price)
        expect row[at..].all(later => later.charge.cost(cable.price) >= least)
      }
    }
  }
}

test "a dead end is a node with fewer than two sockets" {
  (sockets, is_dead_end) = each<(Size?, Bool)>((0, true), (1, true), (2, false), (none, false))
  var problem = unit_problem(2, [(0, 1, 1)])
  problem.nodes[1].max_links = sockets
  expect Site(problem).is_dead_end(1) == is_dead_end
}
