// Links that cost one sum, whatever their lengths and cables.

import branchtree { BadQuote, Link, Problem, Tree }
import ../src/samples {
  clashes_of, drawn_clashes, drawn_quotes, links_of, problem_of, quotes_of, small_problem,
}

const two_cables = [(1, 2), (3, 7)]

fn quoted(problem: Problem, link: Int, quote: Int) -> Tree {
  branchtree.connect_quoted(problem, quotes_of([(link, quote)]))
}

const triangle = [(0, 1, 10), (0, 2, 20), (1, 2, 5)]

test "a quoted link is built at its quote, unless going around it is cheaper" {
  plain = branchtree.connect(problem_of(triangle))
  expect links_of(plain) == [0, 2] and plain.cost == 15

  (quote, links, cost) = each((8, [0, 2], 18), (25, [0, 1], 30), (0, [0, 2], 10))
  tree = quoted(problem_of(triangle), 2, quote)
  expect links_of(tree) == links and tree.cost == cost and tree.lower_bound == cost
}

test "a quoted link gets the cable that its load needs, and still costs its quote" {
  tree = quoted(problem_of([(0, 1, 10), (1, 2, 10), (2, 3, 10)], two_cables), 0, 45)
  expect tree.uplinks.filter_map(slot => slot.map(up => (up.link, up.load, up.cable, up.cost)))
    == [(0, 3, 1, 45), (1, 2, 1, 70), (2, 1, 0, 20)]
  expect tree.cost == 135
}

test "of two links between the same nodes, the load decides whether the quoted one is cheaper" {
  heavy = quoted(problem_of([(0, 1, 10), (0, 1, 10), (1, 2, 10)], two_cables), 1, 45)
  expect links_of(heavy) == [1, 2] and heavy.cost == 65
  light = quoted(problem_of([(0, 1, 10), (0, 1, 10)], two_cables), 1, 45)
  expect links_of(light) == [0] and light.cost == 20
}

test "two links between the same nodes may have different quotes" {
  problem = problem_of([(0, 1, 1), (0, 1, 10)])
  tree = branchtree.connect_quoted(problem, quotes_of([(0, 45), (1, 44)]))
  expect links_of(tree) == [1] and tree.cost == 44
}

test "a quote decides which node gets the hub's only socket" {
  var problem = problem_of([(0, 1, 5), (0, 2, 3)])
  problem.nodes[0].max_links = 1
  (quote, left_out, cost) = each((9, 2, 5), (4, 1, 4))
  tree = quoted(problem, 1, quote)
  expect tree.unattached == [left_out] and tree.cost == cost
}

test "more nodes come before a dear quote, which lifts no limit" {
  line = [(0, 1, 10), (1, 2, 1)]
  full = quoted(problem_of(line), 0, 1000)
  expect full.unattached == [] and full.cost == 1001
  thin = quoted(problem_of(line, [(1, 1)]), 0, 1000)
  expect thin.unattached == [2] and thin.cost == 1000
}

test "a quoted link is built to avoid a clash" {
  problem = problem_of([(0, 1, 10), (0, 2, 10), (1, 3, 1), (2, 3, 30)])
  tree = branchtree.connect_quoted(problem, quotes_of([(3, 35)]), clashes_of([(1, 2)]))
  expect links_of(tree) == [0, 2, 3] and tree.cost == 46
}

test "the length of a quoted link makes no difference" (seed: u64) {
  problem = small_problem(seed, 30)
  (quotes, clashes) = (drawn_quotes(seed, problem), drawn_clashes(seed, problem))
  var stretched = copy problem
  for link, _ in quotes { stretched.links[link].length = Int.max_value() - link }
  expect branchtree.connect_quoted(stretched, quotes, clashes)
    == branchtree.connect_quoted(problem, quotes, clashes)
}

test "a tree that pays a quote is no worse than if the quoted links were left out" (seed: u64) {
  problem = small_problem(seed, 30)
  var quotes = drawn_quotes(seed, problem)
  quotes.retain((_, quote) => quote > 0)  // The search never avoids a link that's free.
  tree = branchtree.connect_quoted(problem, quotes)
  if not links_of(tree).any(link => quotes.has(link)) { return }

  var fewer = Problem { ..problem, links: [] }
  for position, link in problem.links {
    if not quotes.has(position) { fewer.links.push(link) }
  }

  around = branchtree.connect(fewer)
  expect (tree.unattached.size, tree.cost) <= (around.unattached.size, around.cost)
}

test "with no quotes, the tree is the one that the other functions give" (seed: u64) {
  problem = small_problem(seed, 30)
  clashes = drawn_clashes(seed, problem)
  expect branchtree.connect_quoted(problem, quotes_of([])) == branchtree.connect(problem)
  expect branchtree.connect_quoted(problem, quotes_of([]), clashes)
    == branchtree.connect_avoiding(problem, clashes)
}

test "a quote for a link that doesn't exist is refused by that link's position" {
  expect quoted(problem_of(triangle), 3, 1) fails BadQuote { link: 3 }
  reason = BadQuote { link: 3 }
  expect "{reason}" == "link 3 has a quote, but doesn't exist"
}

test "a stray quote is reported before a fault of the problem, and that before a bad clash" {
  sound = problem_of([(0, 1, 1), (1, 2, 1)])
  faulty = Problem { ..problem_of([(0, 1, 1), (1, 3, 1)]), nodes: sound.nodes }
  clashes = clashes_of([(0, 0)])
  expect branchtree.connect_quoted(faulty, quotes_of([(2, 5)]), clashes) fails BadQuote { link: 2 }
  expect branchtree.connect_quoted(faulty, quotes_of([]), clashes) fails :unknown_node(1)
  expect branchtree.connect_quoted(sound, quotes_of([]), clashes) fails :same_link(0)
}

test "one huge quote is too costly, even if its link isn't needed" {
  expect quoted(problem_of([(0, 1, 1), (1, 2, 1), (0, 2, 1)]), 1, 1 << 62) fails :costs_too_large
}

test "a problem is too costly by a link's quote, and not by its length" {
  most = Int.max_value() / 2
  line = problem_of([(0, 1, Int.max_value()), (1, 2, 1)], two_cables)
  expect quoted(line, 0, most).cost == most + 2
  expect quoted(line, 0, most + 1) fails :costs_too_large
}

// This is how a program from before there were quotes may look. What's tested is that it builds.
test "a program may name every field of a link" {
  Link { a, b, length } = problem_of(triangle).links[2]
  expect (a, b, length) == (1, 2, 5)
}
