// Links that can't both be built.

import branchtree { BadClash, BadProblem, Problem, Tree }
import ../src/samples {
  clashes_of, drawn_clashes, links_of, problem_of, small_problem, unit_problem,
}

fn avoiding(links: [(Int, Int, Int)], pairs: [(Int, Int)]) -> Tree {
  branchtree.connect_avoiding(problem_of(links), clashes_of(pairs))
}

const square = [(0, 1, 10), (0, 2, 10), (1, 3, 1), (2, 3, 30)]

test "a dearer link is taken to avoid a clash, in whatever order and however often it's listed" {
  pairs: List<(Int, Int)> = each([(1, 2)], [(2, 1)], [(2, 1), (1, 2)])
  tree = avoiding(square, pairs)
  expect links_of(tree) == [0, 2, 3] and tree.cost == 41 and tree.lower_bound == 21
}

test "either link of a clash may be used alone" {
  tree = avoiding(square, [(0, 3)])
  expect links_of(tree) == [0, 1, 2] and tree.cost == 21
  expect tree == avoiding(square, [])
}

test "of two nodes whose links clash, the cheaper is connected" {
  (first, second, left_out) = each((5, 3, 1), (3, 5, 2))
  tree = avoiding([(0, 1, first), (0, 2, second)], [(0, 1)])
  expect tree.unattached == [left_out] and tree.cost == 3 and tree.lower_bound == 3
}

const spur_and_chain = [(0, 1, 1), (0, 2, 100), (2, 3, 100)]

test "more nodes come before a lower cost" {
  tree = avoiding(spur_and_chain, [(0, 1)])
  expect tree.unattached == [1] and tree.cost == 200
}

test "of two long chains whose links clash, the one with more nodes is kept" {
  (first, second) = each((100, 300), (300, 100))
  var links = List.filled_by(first + second, node => (node, node + 1, 1))
  links[first].0 = 0
  tree = branchtree.connect_avoiding(unit_problem(401, links), clashes_of([(0, first)]))
  expect tree.unattached.size == 100
}

// The first nodes each have just a link to the hub. Those links all clash with the next one, which
// is the only way to a line of 100.
fn spokes_against_a_line(spokes: Size) -> Tree {
  links = List.filled_by(spokes + 100, at => (if at <= spokes { 0 } else { at }, at + 1, 1))
  problem = problem_of(links, [(1000, 1)])
  branchtree.connect_avoiding(problem, clashes_of(List.filled_by(spokes, at => (at, spokes))))
}

test "four nodes are given up for a line that their links all clash with" {
  tree = spokes_against_a_line(4)
  expect tree.unattached == [1, 2, 3, 4] and tree.cost == 100
}

// README.md gives this as a limit. It's a record, so change both if a better search beats it.
test "five such nodes shut the line out" {
  tree = spokes_against_a_line(5)
  expect tree.unattached == List.filled_by(100, at => 6 + at) and tree.cost == 5
}

test "links in one branch can clash" {
  tree = avoiding(spur_and_chain, [(1, 2)])
  expect tree.unattached == [3] and tree.cost == 101
}

test "a pair that names an unknown link, or one link twice, is refused by its position" {
  expect avoiding(spur_and_chain, [(0, 1), each((1, 3), (3, 1))]) fails :unknown_link(1)
  expect avoiding(spur_and_chain, [(2, 2)]) fails :same_link(0)
  expect "{BadClash.unknown_link(1)}" == "clash 1 names a link that doesn't exist"
  expect "{BadClash.same_link(0)}" == "clash 0 names the same link twice"
}

expect branchtree.connect_avoiding(unit_problem(2, [(0, 2, 1)]), []) fails :unknown_node(0)

test "clashes that the tree doesn't have leave it as it is" (seed: u64) {
  problem = small_problem(seed, 40)
  plain = branchtree.connect(problem)
  built = links_of(plain)
  harmless = drawn_clashes(seed, problem)
    .filter(clash => not built.has(clash.first) or not built.has(clash.second))
  expect branchtree.connect_avoiding(problem, harmless) == plain
}

// This is how a program from before there were clashes may look. What's tested is that it builds.
fn cost_or_code(problem: Problem) -> Int {
  Problem { nodes, links, cables, hub, max_branch_load, max_depth } = problem
  same = Problem { nodes, links, cables, hub, max_branch_load, max_depth }
  tree = branchtree.connect(same) catch reason { return code_of(reason) }
  tree.cost
}

fn code_of(reason: BadProblem) -> Int {
  match reason {
    :unknown_hub => -1
    :unknown_node(_) => -2
    :no_cables => -3
    :loads_too_large => -4
    :costs_too_large => -5
  }
}

test "a program may name every field of a problem, and every reason that connect fails for" {
  expect cost_or_code(unit_problem(4, square)) == 21
  expect cost_or_code(unit_problem(3, square)) == -2
}
