// Searches again without the links that have dear quotes. Until the tree is full, a search takes
// any link that it needs, and going around one afterward may call for a change to every branch.

import ../branchtree { Problem, Quotes, Tree }
import ./downsizing
import ./forest { Forest }
import ./input { Accepted }
import ./restart
import ./rules
import ./site { Site }
import ./stages { is_finished }

// With more clashes than this, each search takes seconds.
const many_clashes = 10_000_000

// Ends with a tree that has more nodes, or as many at no higher cost. `plain` is the tree that the
// problem got without its clashes, if it has any.
internal fn try_ways_around(edit forest: Forest, accepted: Accepted, plain: Tree?) {
  proved require is_finished(forest) and identical(forest.site.problem, accepted.problem)
  claim never panics except ["deep recursion"]
  claim terminates
  claim is_finished(forest) and identical(forest.site, old forest.site)

  for ceiling in ceilings_for(forest.dearest_quote(), accepted.quotes) {
    if is_worth_a_search(ceiling, accepted.clashes.size, plain, accepted.quotes) {
      go_around(edit forest, accepted, ceiling)
    }
  }
}

// The highest quote that each search may pay. There may be no way around the cheaper quotes, so the
// dearest are first avoided by themselves.
fn ceilings_for(dearest: Int, quotes: Quotes) -> List<Int> {
  half = dearest / 2
  if quotes.any((_, quote) => 0 < quote <= half) { [half, 0] } else { [half] }
}

// Where a search takes seconds, it's only run for a way around that paid without the clashes.
fn is_worth_a_search(ceiling: Int, clash_count: Size, plain: Tree?, quotes: Quotes) -> Bool {
  clash_count <= many_clashes or not (plain is some(tree) and pays_above(ceiling, tree, quotes))
}

fn pays_above(ceiling: Int, tree: Tree, quotes: Quotes) -> Bool {
  tree.uplinks.any(slot => slot is some(uplink) and (quotes.get(uplink.link) else 0) > ceiling)
}

// If the tree pays a quote above the ceiling, this starts again without any such link.
fn go_around(edit forest: Forest, accepted: Accepted, ceiling: Int) {
  proved require is_finished(forest)
  proved require identical(forest.site.problem, accepted.problem)
  claim never panics except ["deep recursion"]
  claim terminates
  claim is_finished(forest) and identical(forest.site, old forest.site)

  if forest.dearest_quote() <= ceiling { return }
  fewer = without_quotes_above(ceiling, accepted.problem, accepted.quotes)
  var model = Forest(Site(fewer, accepted.clashes, accepted.quotes))
  stages.run(edit model)
  downsizing.try_smaller_cables(edit model, accepted.with_problem(fewer))
  restart.keep_the_better(edit forest, model)
}

// Each link that's quoted above the ceiling is turned into one from a node to itself. That's never
// used, and keeps the others in their positions.
fn without_quotes_above(ceiling: Int, problem: Problem, quotes: Quotes) -> Problem {
  proved require rules.is_acceptable(problem, quotes)
  claim never panics
  claim terminates
  claim rules.is_acceptable(result, quotes)
  claim result.nodes.size == problem.nodes.size and result.links.size == problem.links.size

  var fewer = copy problem
  for position, edit link in fewer.links {
    if quotes.get(position) is some(quote) and quote > ceiling { link.b = link.a }
  }

  fewer
}
