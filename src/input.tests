import ../branchtree { Cable, Link, Node }

fn three_nodes() -> Problem {
  Problem {
    nodes: [Node {}, Node { load: 1 }, Node { load: 1 }],
    links: [Link { a: 0, b: 1, length: 1 }, Link { a: 1, b: 2, length: 1 }],
    cables: [Cable { capacity: 2, price: 1 }],
  }
}

test "the hub and the ends of each link have to be nodes" {
  validate(Problem { ..three_nodes(), hub: 2 })
  expect validate(Problem { ..three_nodes(), hub: 3 }) fails :unknown_hub
  expect validate(Problem { ..three_nodes(), nodes: [], links: [] }) fails :unknown_hub

  var problem = three_nodes()
  problem.links.push(each(Link { a: 3, b: 0, length: 1 }, Link { a: 0, b: 3, length: 1 }))
  expect validate(problem) fails :unknown_node(2)
}

test "there has to be a cable" {
  expect validate(Problem { ..three_nodes(), cables: [] }) fails :no_cables
}

test "the loads have to fit in an Int together, apart from the hub's" {
  var problem = three_nodes()
  problem.nodes[0].load = Int.max_value()
  problem.nodes[1].load = Int.max_value() - 1
  validate(problem)
  problem.nodes[2].load = 2
  expect validate(problem) fails :loads_too_large
}

test "a tree of the longest links and the dearest cable has to fit in an Int" {
  var problem = three_nodes()
  problem.links[0].length = Int.max_value() / 2
  validate(problem)
  problem.cables.push(Cable { capacity: 9, price: each(2, 3) })
  expect validate(problem) fails :costs_too_large
}

test "each refusal says what's wrong" {
  expect "{BadProblem.unknown_hub}" == "the hub isn't one of the nodes"
  expect "{BadProblem.unknown_node(4)}" == "link 4 ends at a node that doesn't exist"
  expect "{BadProblem.no_cables}" == "there are no cables to choose from"
  expect "{BadProblem.loads_too_large}".starts_with("the total load doesn't fit")
  expect "{BadProblem.costs_too_large}".starts_with("a tree's cost might not fit")
}
