// Problems at the edges: numbers near the top of their range, and limits that leave no slack.

import branchtree { BadProblem, Cable, Link, Node, Problem, Quotes }
import random
import ../src/samples { drawn_clashes, drawn_quotes, small_problem, unit_problem }

// Everything that README.md and NOTES.md say is wrong with a problem.
fn faults_of(problem: Problem, quotes: Quotes = Quotes()) -> List<BadProblem> {
  (count, most) = (problem.nodes.size, i128(Int.max_value()))
  var faults = List<BadProblem>(), load: i128 = 0
  if problem.hub >= count { faults.push(:unknown_hub) }
  for position, link in problem.links {
    if link.a >= count or link.b >= count { faults.push(:unknown_node(position)) }
  }

  if problem.cables.is_empty() { faults.push(:no_cables) }
  for position, node in problem.nodes {
    if position != problem.hub { load += node.load }
  }

  if load > most { faults.push(:loads_too_large) }
  highest = problem.cables.map(cable => Int(cable.price)).max() else 0
  for position, link in problem.links {
    dearest = if quotes.has(position) {
      i128(quotes[position])
    } else {
      i128(link.length) * highest
    }

    if count > 1 and dearest > most / (count - 1) { faults.push(:costs_too_large) }
  }

  faults
}

fn expect_solved_or_rightly_refused(problem: Problem) {
  tree = branchtree.connect(problem) catch reason {
    expect faults_of(problem).has(reason)
    return
  }

  expect faults_of(problem) == [] and tree.lower_bound <= tree.cost
}

test "any problem is solved, unless it's refused for a fault that it has" (problem: Problem) {
  expect_solved_or_rightly_refused(problem)
}

// Few arbitrary problems name only nodes that exist, so this one gives a sound problem numbers from
// either side of what fits.
fn huge_problem(seed: u64) -> Problem {
  var problem = small_problem(seed, 8), rng = random.new(seed)
  price = [1, 2, 7, 1 << 31, Int.max_value()][rng.below(5)]
  longest = Int.max_value() / price / max(problem.nodes.size - 1, 1)
  heaviest = Int.max_value() / max(problem.nodes.size - 1, 1)
  for edit link in problem.links { link.length = near(edit rng, longest) }
  for edit node in problem.nodes { node.load = near(edit rng, heaviest) }
  for edit cable in problem.cables {
    cable.price = near(edit rng, price)
    cable.capacity = near(edit rng, Int.max_value())
  }

  problem.max_branch_load = problem.max_branch_load.map(_ => near(edit rng, Int.max_value()))
  problem
}

test "huge numbers are solved or rightly refused" (seed: u64) {
  expect_solved_or_rightly_refused(huge_problem(seed))
}

test "so are huge quotes" (seed: u64) {
  problem = huge_problem(seed)
  var quotes = drawn_quotes(seed, problem), rng = random.new(seed)
  dearest = Int.max_value() / max(problem.nodes.size - 1, 1)
  for link in quotes.keys() { quotes[link] = near(edit rng, dearest) }
  clashes = each([], drawn_clashes(seed, problem))
  tree = branchtree.connect_quoted(problem, quotes, clashes) catch BadProblem(reason) {
    expect faults_of(problem, quotes).has(reason)
    return
  }

  expect faults_of(problem, quotes) == [] and tree.lower_bound <= tree.cost
}

// Mostly the limit or something below it, and now and then one more.
fn near(edit rng: random.Rng, limit: Int) -> Int {
  match rng.below(30) {
    0 => limit.saturating_add(1)
    1..=5 => 0
    6..=12 => limit / 2
    else => limit
  }
}

test "a hub alone costs nothing, however long its link to itself" {
  tree = branchtree.connect(Problem {
    nodes: [Node {}],
    links: [Link { a: 0, b: 0, length: Int.max_value() }],
    cables: [Cable { capacity: 1, price: 2 }],
  })

  expect tree.cost == 0 and tree.lower_bound == 0 and tree.unattached == []
}

test "the largest units that fit give the same tree" (seed: u64) {
  small = small_problem(seed, 12)
  longest = small.links.map(link => Int(link.length)).max() else 0
  dearest = small.cables.map(cable => Int(cable.price)).max() else 0
  length_scale =
    Int.max_value() / (max(longest, 1) * max(dearest, 1) * max(small.nodes.size - 1, 1))
  load_scale = Int.max_value() / (3 * small.nodes.size)

  var large = copy small
  for edit link in large.links { link.length *= length_scale }
  for edit node in large.nodes { node.load *= load_scale }
  for edit cable in large.cables { cable.capacity *= load_scale }
  large.max_branch_load = small.max_branch_load.map(limit => limit * load_scale)

  (expected, tree) = (branchtree.connect(small), branchtree.connect(large))
  expect tree.uplinks.map(uplink => uplink?.link) == expected.uplinks.map(uplink => uplink?.link)
  expect tree.cost == expected.cost * length_scale
}

test "a limit of zero leaves every node out" {
  var problem = unit_problem(3, [(0, 1, 1), (1, 2, 1)])
  match each(0..4) {
    0 => problem.max_depth = 0
    1 => problem.max_branch_load = 0
    2 => problem.nodes[0].max_links = 0
    else => problem.cables[0].capacity = 0
  }

  tree = branchtree.connect(problem)
  expect tree.unattached == [1, 2] and tree.cost == 0 and tree.lower_bound == 0
}

test "a node that's too heavy is left out, and the others go around it" {
  var problem = unit_problem(4, [(0, 1, 1), (1, 2, 1), (0, 3, 5), (3, 2, 5)])
  problem.nodes[1].load = 5
  tree = branchtree.connect(problem)
  expect tree.unattached == [1] and tree.cost == 10 and tree.lower_bound == 10
}

test "a sensor with one socket doesn't cut off a line of 1,000 relays" {
  // The sensor is nearer to the first relay than the second relay is.
  line = List.filled_by(1000, node => (node, node + 1, 10))
  var problem = unit_problem(1002, line + [(1, 1001, 9)])
  for edit node in problem.nodes { node.max_links = 2 }
  problem.nodes[1001].max_links = 1
  unattached = branchtree.connect(problem).unattached
  expect unattached.size == 1 and unattached[0] == 1001
}

test "two light nodes come before one heavy one, whatever they cost" {
  var problem = unit_problem(4, [(0, 1, 1), (0, 2, 100), (2, 3, 100)])
  problem.cables = [Cable { capacity: 3, price: 1 }]
  problem.nodes[0].max_links = 1
  problem.nodes[1].load = 3
  tree = branchtree.connect(problem)
  expect tree.unattached == [1] and tree.cost == 200
}

test "the hub's own load counts toward nothing" {
  var problem = unit_problem(2, [(0, 1, 1)])
  problem.nodes[0].load = Int.max_value()
  expect branchtree.connect(problem).unattached == []
}

test "48 nodes fill six chains of eight exactly, when any two can be linked" {
  var rng = random.new(u64(each(0..5))), links = List<Link>()
  for a in 0..49 {
    for b in 0..a { links.push(Link { a, b, length: rng.below(1000) }) }
  }

  tree = branchtree.connect(Problem {
    nodes: [Node { max_links: 6 }] + List.filled(48, Node { load: 1, max_links: 2 }),
    links,
    cables: [Cable { capacity: 8, price: 1 }],
  })

  expect tree.unattached == []
}

test "a grid is divided into four equal branches, though only four nodes can reach the hub" {
  var rng = random.new(u64(each(0..5))), links = List<(Int, Int, Int)>()
  for node in 0..121 {
    if node % 11 < 10 { links.push((node, node + 1, 1 + rng.below(9))) }
    if node < 110 { links.push((node, node + 11, 1 + rng.below(9))) }
  }

  problem = Problem { ..unit_problem(121, links), hub: 60, max_branch_load: 30 }
  expect branchtree.connect(problem).unattached == []
}
