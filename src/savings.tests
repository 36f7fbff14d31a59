import random
import ../branchtree { Cable, Problem, Quotes }
import ./samples { parents, quotes_of, unit_problem }
import ./site { Site }

fn merged(problem: Problem, quotes: Quotes = Quotes()) -> Forest {
  var forest = Forest(Site(problem, [], quotes))
  build_star(edit forest)
  merge_branches(edit forest)
  forest
}

// Three nodes in a row. Hanging 3 from 2 saves 26, and hanging 2 from 1 saves 17 with a shorter
// link.
fn row() -> Problem {
  unit_problem(4, [(0, 1, 10), (0, 2, 20), (0, 3, 30), (1, 2, 3), (2, 3, 4)])
}

expect parents(merged(row())) == [-1, 0, 1, 2]

test "the greatest saving is taken first, and not the shortest link" {
  expect parents(merged(Problem { ..row(), max_branch_load: 2 })) == [-1, 0, 0, 2]
}

test "a branch that would be too deep stays where it is, and others can join it" {
  expect parents(merged(Problem { ..row(), max_depth: 2 })) == [-1, 2, 0, 2]
}

test "a saving counts the dearer cable that a merge calls for" {
  cables = [Cable { capacity: 2, price: 1 }, Cable { capacity: 3, price: 3 }]
  expect parents(merged(Problem { ..row(), cables })) == [-1, 0, 0, 2]
}

test "branches merge at a loss only while the hub is short of sockets" {
  var problem = unit_problem(4, [(0, 1, 1), (0, 2, 2), (0, 3, 3), (1, 2, 9), (2, 3, 9)])
  expect parents(merged(problem)) == [-1, 0, 0, 0]
  problem.nodes[0].max_links = 2
  expect parents(merged(problem)) == [-1, 0, 0, 2]
}

test "if the hub is still short of sockets, it keeps the largest branches" {
  var problem = Problem { ..row(), max_branch_load: 2 }
  problem.nodes[0].max_links = 1
  expect parents(merged(problem)) == [-1, -1, 0, 2]
}

test "of branches that are equally large, the hub keeps the shortest" {
  var problem = unit_problem(4, [(0, 1, 5), (0, 2, 3), (0, 3, 4)])
  problem.nodes[0].max_links = 1
  expect parents(merged(problem)) == [-1, -1, 0, -1]
}

// The branch with no quote costs 70, since its node needs the thick cable.
test "if one of those branches has a quote, the hub keeps the cheapest" {
  var problem = unit_problem(3, [(0, 1, 10), (0, 2, 10)])
  problem.nodes[0].max_links = 1
  problem.nodes[1].load = 2
  problem.cables = [Cable { capacity: 1, price: 2 }, Cable { capacity: 2, price: 7 }]
  expect parents(merged(problem, quotes_of([(1, 69)]))) == [-1, -1, 0]
  expect parents(merged(problem, quotes_of([(1, 71)]))) == [-1, 0, -1]
}

// The method as textbooks give it, for unit loads and one cable, with nothing kept between rounds.
fn textbook_cost(lengths: [List<Int>], capacity: Int) -> Int {
  count = lengths.size
  var gates = List.filled_by(count, node => node), cost = lengths[0][1..].sum()
  loop {
    var best = (0, 0, 0)
    for a in 1..count {
      for b in 1..count {
        load = gates.count(gate => gate == gates[a] or gate == gates[b])
        saving = lengths[0][gates[a]] - lengths[a][b]
        if gates[a] != gates[b] and load <= capacity and saving > best.0 { best = (saving, a, b) }
      }
    }

    (saving, a, b) = best
    if saving == 0 { return cost }
    cost -= saving
    gates = gates.map(gate => if gate == gates[a] { gates[b] } else { gate })
  }
}

test "with one cable and only a load limit, it's the textbook's method" (seed: u64) {
  // The lengths come from so wide a range that savings don't tie.
  var rng = random.new(seed)
  var lengths = List.filled(13, List.filled(13, 0)), links = List<(Int, Int, Int)>()
  for a in 0..13 {
    for b in 0..a {
      length = rng.below(1 << 50)
      lengths[a][b] = length
      lengths[b][a] = length
      links.push((a, b, length))
    }
  }

  capacity = 1 + rng.below(8)
  forest = merged(Problem { ..unit_problem(13, links), max_branch_load: capacity })
  expect forest.cost == textbook_cost(lengths, capacity)
}
