// Decides which searches a problem gets.
//
// A function that has a `proved require` is `internal` throughout this folder. If it were `pub`,
// every program that uses the package would have to prove the whole search again to be released.

import ../branchtree { Problem, Tree }
import ./counting
import ./detour
import ./forest { Forest }
import ./input { Accepted }
import ./laid
import ./readout
import ./rules
import ./site { Site }
import ./stages { is_finished, is_unlinked }

// With more clashes than this, each search takes seconds.
const many_clashes = 10_000_000

// `unavoided` is the dearest quote that the tree paid when there were no clashes.
pub fn find_tree(accepted: Accepted, unavoided: Int = 0) -> Tree {
  claim never panics except ["deep recursion"]
  claim terminates
  claim rules.keeps_every_rule(accepted.problem, accepted.quotes, accepted.clashes, result)
    and rules.bound_is_unbeaten(accepted.problem, accepted.quotes, result)
  claim rules.no_exchange_is_cheaper(accepted.problem, accepted.quotes, accepted.clashes, result)
  claim rules.is_free_if_laid(accepted.problem, accepted.quotes, accepted.clashes, result)

  var forest = Forest(Site(accepted.problem, accepted.clashes, accepted.quotes))
  if not laid.is_already_laid(edit forest, accepted.quotes) {
    weigh_quotes(edit forest, accepted, unavoided)
  }

  readout.tree_of(accepted.problem, accepted.quotes, forest)
}

// Searches with every link, and then without the dear quotes that the tree pays.
fn weigh_quotes(edit forest: Forest, accepted: Accepted, unavoided: Int) {
  proved require is_unlinked(forest) and identical(forest.site.problem, accepted.problem)
  claim never panics except ["deep recursion"]
  claim terminates
  claim is_finished(forest) and identical(forest.site, old forest.site)

  weigh_cables(edit forest, accepted)

  // A way around that didn't pay without the clashes isn't worth a slow search with them.
  lowest = if accepted.clashes.size > many_clashes { unavoided } else { 0 }

  // There may be no way around the cheaper quotes, so the dearest are first avoided by themselves.
  half = forest.dearest_quote() / 2
  if half >= lowest { go_around(edit forest, accepted, half) }
  if lowest == 0 and accepted.quotes.any((_, quote) => 0 < quote <= half) {
    go_around(edit forest, accepted, 0)
  }
}

// If the tree pays a quote above the ceiling, this starts again without any such link.
fn go_around(edit forest: Forest, accepted: Accepted, ceiling: Int) {
  proved require is_finished(forest)
  proved require identical(forest.site.problem, accepted.problem)
  claim never panics except ["deep recursion"]
  claim terminates
  claim is_finished(forest) and identical(forest.site, old forest.site)

  if forest.dearest_quote() <= ceiling { return }
  fewer = detour.without_quotes_above(ceiling, accepted.problem, accepted.quotes)
  var model = Forest(Site(fewer, accepted.clashes, accepted.quotes))
  weigh_cables(edit model, accepted.with_problem(fewer))
  keep_the_better(edit forest, model)
}

// Until the tree is full, the search loads a branch as far as any cable allows, however dear that
// is. So it's run again without the largest dear cable, then without the next too, and so on while
// that could connect as many nodes. Each of those trees is a second start for the one before.
fn weigh_cables(edit forest: Forest, accepted: Accepted) {
  proved require is_unlinked(forest) and identical(forest.site.problem, accepted.problem)
  claim never panics except ["deep recursion"]
  claim terminates
  claim is_finished(forest) and identical(forest.site, old forest.site)

  stages.run(edit forest)

  // If each node can start on a branch of its own, nodes only share a dear cable where that pays.
  // More searches would then save little, and take several times as long.
  if counting.has_a_feeder_each(forest.site) { return }

  var problem = copy accepted.problem, lighter = List<Forest>(), connected = connected_count(forest)
  for capacity in reverse counting.smaller_capacities(forest.site) {
    invariant every model in lighter { is_model_for(model, forest) }
    invariant identical(problem, Problem {
      ..accepted.problem,
      max_branch_load: problem.max_branch_load,
    })

    if counting.most_nodes(forest.site, capacity) < connected { break }
    problem.max_branch_load = capacity
    var model = Forest(Site(problem, accepted.clashes, accepted.quotes))
    stages.run(edit model)
    connected = connected_count(model)
    lighter.push(model)
  }

  var best = lighter.pop() else return
  while lighter.pop() is some(model) {
    invariant is_model_for(best, forest) and every other in lighter { is_model_for(other, forest) }
    decreases lighter.size

    smaller = replace(edit best, model)
    keep_the_better(edit best, smaller)
  }

  keep_the_better(edit forest, best)
}

// Starts again from the tree of a search that had less to choose from. It keeps the tree that has
// more nodes, or as many at a lower cost.
fn keep_the_better(edit forest: Forest, model: Forest) {
  proved require is_finished(forest) and is_model_for(model, forest)
  claim never panics except ["deep recursion"]
  claim terminates
  claim is_finished(forest) and identical(forest.site, old forest.site)

  var other = Forest(forest.site)
  detour.imitate(edit other, model)
  stages.fill(edit other)
  stages.finish(edit other)
  if (-connected_count(other), other.cost) < (-connected_count(forest), forest.cost) {
    forest = other
  }
}

fn connected_count(forest: Forest) -> Size { forest.members.count(member => member.up is not none) }

spec fn is_model_for(model: Forest, forest: Forest) -> Bool {
  is_finished(model) and model.members.size == forest.members.size
}
