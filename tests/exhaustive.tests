// Compares the package with a search of every possible tree. The model is written from the spec,
// and calls nothing of the package's.

import branchtree { Cable, Clash, Link, Problem, Quotes, Tree }
import random
import ../bench/fields { in_a_square, wind_farm }
import ../src/samples { drawn_clashes, drawn_quotes, small_problem, unit_problem }

// For each node, the position of its link toward the hub, or none.
type Choice = List<Size?>

// Every way to give each node but the hub one of its links, or none.
fn every_choice(problem: Problem) -> List<Choice> {
  var choices: List<Choice> = [[]]
  for node in 0..problem.nodes.size {
    var options: Choice = [none]
    for position, link in problem.links {
      if node != problem.hub and (link.a == node) != (link.b == node) { options.push(position) }
    }

    choices = choices.flat_map(choice => options.map(option => choice + [option]))
  }

  choices
}

fn link_cost(problem: Problem, quotes: Quotes, position: Size, price: Int) -> Int {
  if quotes.has(position) { quotes[position] } else { problem.links[position].length * price }
}

// The cost of a choice, or none if it isn't a tree that keeps the limits and has no clash.
fn cost_of(
  problem: Problem,
  choice: Choice,
  clashes: [Clash] = [],
  quotes: Quotes = Quotes(),
) -> Int? {
  if clashes.any(clash => choice.has(clash.first) and choice.has(clash.second)) { return none }
  var loads = List.filled(problem.links.size, 0)
  for source, node in problem.nodes {
    if choice[source] is none { continue }
    var at = source, steps = 0
    while at != problem.hub {
      position = try choice[at]
      loads[position] += node.load
      at = problem.links[position].a + problem.links[position].b - at
      steps += 1
      if steps > (problem.max_depth else problem.nodes.size) { return none }
    }
  }

  used = choice.filter_map(position => position)
  for at, node in problem.nodes {
    links =
      used.count(position => problem.links[position].a == at or problem.links[position].b == at)
    if node.max_links is some(limit) and links > limit { return none }
  }

  var cost = 0
  for position in used {
    if problem.max_branch_load is some(limit) and loads[position] > limit { return none }
    adequate = problem.cables.filter(cable => cable.capacity >= loads[position])
    price = try adequate.map(cable => cable.price).min()
    cost += link_cost(problem, quotes, position, price)
  }

  cost
}

fn choice_of(tree: Tree) -> Choice { tree.uplinks.map(uplink => uplink?.link) }

fn connected_by(choice: Choice) -> List<Bool> { choice.map(position => position is not none) }

// The most nodes that any tree connects, and the lowest cost of one with the same nodes as this
// one.
data Best { most_nodes: Int, lowest_cost: Int }

fn best_against(
  problem: Problem,
  tree: Tree,
  clashes: [Clash] = [],
  quotes: Quotes = Quotes(),
) -> Best {
  var best = Best { most_nodes: 0, lowest_cost: Int.max_value() }
  connected = connected_by(choice_of(tree))
  for choice in every_choice(problem) {
    cost = cost_of(problem, choice, clashes, quotes) else continue
    best.most_nodes = max(best.most_nodes, choice.count(position => position is not none))
    if connected_by(choice) == connected { best.lowest_cost = min(best.lowest_cost, cost) }
  }

  best
}

test "the model accepts every tree, at the same cost" (seed: u64) {
  problem = small_problem(seed, 40)
  tree = branchtree.connect(problem)
  expect cost_of(problem, choice_of(tree)) == tree.cost
}

test "no tree over the same nodes beats the lower bound" (seed: u64) {
  problem = small_problem(seed, 5)
  tree = branchtree.connect(problem)
  expect tree.lower_bound <= best_against(problem, tree).lowest_cost
}

// The cheapest tree over the connected nodes, by Prim's method, at the lowest price.
fn plain_bound(problem: Problem, tree: Tree, quotes: Quotes = Quotes()) -> Int {
  price = problem.cables.map(cable => cable.price).min() else panic("there is a cable")
  var reached: List<Size> = [problem.hub], total = 0, usable = List<(Size, Size, Int)>()
  for position, link in problem.links {
    if tree.unattached.has(link.a) or tree.unattached.has(link.b) { continue }
    usable.push((link.a, link.b, link_cost(problem, quotes, position, price)))
  }

  loop {
    leaving = usable.filter(link => reached.has(link.0) != reached.has(link.1))
    (a, b, cost) = leaving.min_by(link => link.2) else return total
    reached.push(if reached.has(a) { b } else { a })
    total += cost
  }
}

// A bound of 0 would never be beaten either.
test "the lower bound is as high as the shortest spanning tree" (seed: u64) {
  problem = small_problem(seed, 60)
  tree = branchtree.connect(problem)
  expect tree.lower_bound == plain_bound(problem, tree)
}

fn expect_no_better_link(
  problem: Problem,
  tree: Tree,
  clashes: [Clash] = [],
  quotes: Quotes = Quotes(),
) {
  for position, link in problem.links {
    for node in [link.a, link.b] {
      if node == problem.hub { continue }
      var choice = choice_of(tree)
      choice[node] = position
      cost = cost_of(problem, choice, clashes, quotes) else continue
      expect tree.uplinks[node] is not none and cost >= tree.cost
    }
  }
}

test "no other uplink would attach a node that's left out, or lower the cost" (seed: u64) {
  problem = small_problem(seed, 40)
  expect_no_better_link(problem, branchtree.connect(problem))
}

// The node that a link leads to from this one, if it's one of the link's ends.
fn across(link: Link, node: Size) -> Size? {
  if link.a == node { link.b } else if link.b == node { link.a } else { none }
}

// The ways to add two nodes that are left out, with the second hanging from the first.
fn with_two_more(problem: Problem, choice: Choice, left_out: [Size]) -> List<Choice> {
  var choices = List<Choice>()
  for first in left_out {
    for onward, link in problem.links {
      second = across(link, first) else continue
      if second == first or not left_out.has(second) { continue }
      for inward, other in problem.links {
        if across(other, first) is none { continue }
        var fuller = copy choice
        fuller[first] = inward
        fuller[second] = onward
        choices.push(fuller)
      }
    }
  }

  choices
}

fn expect_no_end_node_in_the_way(problem: Problem) {
  tree = branchtree.connect(problem)
  for node, uplink in tree.uplinks {
    if uplink is none or tree.uplinks.any(other => other?.parent == node) { continue }
    var choice = choice_of(tree)
    choice[node] = none
    for fuller in with_two_more(problem, choice, tree.unattached) {
      expect cost_of(problem, fuller) is none
    }
  }
}

// Few problems come near to breaking this, so each run tries many. A larger one could have more
// nodes in the way than a trade tries.
test "no node at the end of a branch keeps out a chain of two" (seed: u64) {
  for offset in 0..20 {
    expect_no_end_node_in_the_way(small_problem(seed +% u64(offset), 17))
  }
}

// Points each of the links toward the hub. It's none if they aren't a tree that has the hub.
fn choice_using(problem: Problem, positions: [Size]) -> Choice? {
  var choice = Choice.filled(problem.nodes.size, none), reached: List<Size> = [problem.hub]
  for _ in positions {
    position = try positions.first_where(
      at => reached.has(problem.links[at].a) != reached.has(problem.links[at].b)
    )
    link = problem.links[position]
    node = if reached.has(link.a) { link.b } else { link.a }
    choice[node] = position
    reached.push(node)
  }

  choice
}

// This includes the changes that turn a subtree around, to hang it by another of its nodes.
fn expect_no_cheaper_replacement(problem: Problem, tree: Tree, quotes: Quotes = Quotes()) {
  used = choice_of(tree).filter_map(position => position)
  for removed in used {
    for added in 0..problem.links.size {
      choice =
        choice_using(problem, used.filter(position => position != removed) + [added]) else continue
      if connected_by(choice) != connected_by(choice_of(tree)) { continue }
      if cost_of(problem, choice, [], quotes) is some(cost) { expect cost >= tree.cost }
    }
  }
}

test "replacing any one link by any other gives no cheaper tree over the same nodes" (seed: u64) {
  problem = small_problem(seed, 20)
  expect_no_cheaper_replacement(problem, branchtree.connect(problem))
}

// There's room for three nodes, and the last place could go to 3 or to 4.
fn cheap_or_dear() -> Problem {
  Problem {
    ..unit_problem(5, [(0, 1, 1), (1, 2, 1), (2, 3, 1), (1, 4, 100)]),
    cables: [Cable { capacity: 3, price: 1 }],
  }
}

test "a dear node isn't kept in place of a cheap one" {
  tree = branchtree.connect(cheap_or_dear())
  expect tree.unattached == [4] and tree.cost == 3 and tree.lower_bound == 3
}

test "a dear node is kept if the cheap one would be too deep" {
  tree = branchtree.connect(Problem { ..cheap_or_dear(), max_depth: 2 })
  expect tree.unattached == [3] and tree.cost == 102
}

fn expect_no_cheaper_exchange(
  problem: Problem,
  tree: Tree,
  clashes: [Clash] = [],
  quotes: Quotes = Quotes(),
) {
  for end, uplink in tree.uplinks {
    if uplink is none or tree.uplinks.any(other => other?.parent == end) { continue }
    for node in tree.unattached {
      for position, link in problem.links {
        if across(link, node) is none { continue }
        var choice = choice_of(tree)
        choice[end] = none
        choice[node] = position
        if cost_of(problem, choice, clashes, quotes) is some(cost) { expect cost >= tree.cost }
      }
    }
  }
}

test "no exchange of an end node for one that's left out gives a cheaper tree" (seed: u64) {
  for offset in 0..5 {
    problem = small_problem(seed +% u64(offset), 30)
    expect_no_cheaper_exchange(problem, branchtree.connect(problem))
  }
}

test "no such exchange saves anything on a farm of 50 turbines with room for 48" {
  var rng = random.new(u64(each(0..100)))
  farm = wind_farm(in_a_square(edit rng, 50), feeders: 6, sockets: 3)
  expect_no_cheaper_exchange(farm, branchtree.connect(farm))
}

// Lowering the cost of this one frees a place for a node that had been left out.
test "a place that opens up late is still used" {
  problem = small_problem(3848623384854784221, 40)
  expect_no_better_link(problem, branchtree.connect(problem))
}

test "with clashes, the model accepts the tree, and no link or exchange betters it" (seed: u64) {
  problem = small_problem(seed, 30)
  clashes = drawn_clashes(seed, problem)
  tree = branchtree.connect_avoiding(problem, clashes)
  expect cost_of(problem, choice_of(tree), clashes) == tree.cost
  expect tree.lower_bound == plain_bound(problem, tree)
  expect_no_better_link(problem, tree, clashes)
  expect_no_cheaper_exchange(problem, tree, clashes)
}

test "with quotes, the model accepts the tree, and no link or exchange betters it" (seed: u64) {
  problem = small_problem(seed, 30)
  quotes = drawn_quotes(seed, problem)
  clashes = each([], drawn_clashes(seed, problem))
  tree = branchtree.connect_quoted(problem, quotes, clashes)
  expect cost_of(problem, choice_of(tree), clashes, quotes) == tree.cost
  expect tree.lower_bound == plain_bound(problem, tree, quotes)
  expect_no_better_link(problem, tree, clashes, quotes)
  expect_no_cheaper_exchange(problem, tree, clashes, quotes)
  if clashes.is_empty() { expect_no_cheaper_replacement(problem, tree, quotes) }
}

// What's given along with a problem, and the seeds of the problems that then miss the cheapest
// tree.
table Extra | dearer: [Int] {
  nothing   | [661]
  clashes   | [138, 661, 911]
  quotes    | [61, 305, 821]
}

// The spec doesn't promise the best tree, so this only shows when the search gets better or worse.
// Each miss needs a kind of change that the search doesn't try.
test "nearly all small problems get the best tree that there is" {
  set_time_limit(120s)
  extra = each(Extra.all)
  var with_fewer_nodes = List<Int>(), dearer = List<Int>()
  for seed in 0..1000 {
    problem = small_problem(u64(seed), 7)
    clashes = if extra is :clashes { drawn_clashes(u64(seed), problem) } else { List<Clash>() }
    quotes = if extra is :quotes { drawn_quotes(u64(seed), problem) } else { Quotes() }
    tree = match extra {
      :nothing => branchtree.connect(problem)
      :clashes => branchtree.connect_avoiding(problem, clashes)
      :quotes => branchtree.connect_quoted(problem, quotes)
    }

    best = best_against(problem, tree, clashes, quotes)
    if tree.cost > best.lowest_cost { dearer.push(seed) }
    if tree.uplinks.count(uplink => uplink is not none) < best.most_nodes {
      with_fewer_nodes.push(seed)
    }
  }

  expect with_fewer_nodes == []
  expect dearer == extra.dearer
}
