import ../branchtree { Problem }
import ./samples { clashes_of, forest_of, parents, quotes_of, unit_problem }

// Node 3 stands between 1 and 2, and has a longer link to the hub.
fn between() -> Problem {
  unit_problem(4, [(0, 1, 5), (1, 2, 8), (1, 3, 5), (3, 2, 5), (0, 3, 9)])
}

fn inserted(problem: Problem, pairs: [(Int, Int)] = []) -> List<Int> {
  var forest = forest_of(problem, [-1, 0, 1, -1], clashes_of(pairs))
  is_in = insert(edit forest, 3, :cheapest)
  expect is_in == forest.members[3].is_attached
  parents(forest)
}

test "a node goes into the middle of a link if that's cheapest" {
  expect inserted(between()) == [-1, 0, 3, 1]
}

test "a splice weighs the quotes of both its links, and of the one that it replaces" {
  (quoted, is_spliced) =
    each(([(2, 20)], false), ([(3, 20)], false), ([(1, 0)], false), ([(1, 2)], true))
  var forest = forest_of(between(), [-1, 0, 1, -1], [], quotes_of(quoted))
  expect (cheapest_splice(forest, 3, open_links(forest, 3), budget: 9) is not none) == is_spliced
}

test "it goes elsewhere if a limit or a clash rules that out" {
  expect inserted(Problem { ..between(), max_branch_load: 2 }) == [-1, 0, 1, 0]
  expect inserted(between(), [(2, 0), (3, 0)]) == [-1, 0, 1, 0]
}

test "a splice that turns out to break a limit, or to clash with itself, is undone" {
  var problem = between()
  problem.nodes[1].max_links = 2
  expect inserted(Problem { ..problem, max_depth: 2 }) == [-1, 0, 1, 0]
  expect inserted(problem, [(2, 3)]) == [-1, 0, 1, 2]
}

test "a node with no place stays loose" {
  expect inserted(between(), [(2, 0), (3, 0), (4, 0)]) == [-1, 0, 1, -1]
}

// Node 4 has a short link to the branch 1 - 2, and a long one to 3. The hub has no socket left.
test "it can go to the branch with the most room instead, or the next if that has no place" {
  var problem = unit_problem(5, [(0, 1, 1), (1, 2, 1), (0, 3, 1), (2, 4, 1), (3, 4, 9), (0, 4, 9)])
  problem.nodes[0].max_links = 2
  (aim, pairs, parent) = each(
    (Aim.cheapest, [(5, 0)], 2),
    (Aim.roomiest(0), [(5, 0)], 3),
    (Aim.roomiest(0), [(4, 0)], 2),
  )
  var forest = forest_of(problem, [-1, 0, 1, 0, -1], clashes_of(pairs))
  expect insert(edit forest, 4, aim) and parents(forest) == [-1, 0, 1, 0, parent]
}

// The nodes before the last two each have a link to the hub, and a shorter one to the last node.
test "a node with many links looks past the nearest only for the hub, or if those are full" {
  (last, far) = (breadth + 2, breadth + 1)
  var links = List.filled_by(far, at => (0, at + 1, 1))
  links += List.filled_by(far, at => (last, at + 1, at + 1)) + [(last, 0, 1000)]
  var problem = Problem { ..unit_problem(last + 1, links), max_branch_load: 2 }
  are_nearest_full = each(false, true)
  if are_nearest_full {
    for edit node in problem.nodes[1..far] { node.load = 2 }
  }

  forest = forest_of(problem, [-1] + List.filled(far, 0) + [-1])
  ends = open_links(forest, last).map(up => up.node)
  expect ends.has(0) and ends.has(far) == are_nearest_full
}
