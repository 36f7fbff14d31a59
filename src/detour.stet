// Searches again without the links that have dear quotes. Until the tree is full, a search takes
// any link that it needs, and going around one afterward may call for a change to every branch.

import ../branchtree { Problem, Quotes, Tree }
import ./downsizing
import ./forest { Forest }
import ./input { Accepted }
import ./restart
import ./rules
import ./site { Site }
import ./stages { is_finished }

// With more clashes than this, each search takes seconds.
const many_clashes = 10_000_000

// Ends with a tree that has more nodes, or as many at no higher cost.
internal fn try_ways_around(edit forest: Forest, accepted: Accepted, unavoided: Int) {
  proved require is_finished(forest) and identical(forest.site.problem, accepted.problem)
  claim never panics except ["deep recursion"]
  claim terminates
  claim is_finished(forest) and identical(forest.site, old forest.site)

  // A way around that didn't pay without the clashes isn't worth a slow search with them.
  lowest = if accepted.clashes.size > many_clashes { unavoided } else { 0 }

  // There may be no way around the cheaper quotes, so the dearest are first avoided by themselves.
  half = forest.dearest_quote() / 2
  if half >= lowest { go_around(edit forest, accepted, half) }
  if lowest == 0 and accepted.quotes.any((_, quote) => 0 < quote <= half) {
    go_around(edit forest, accepted, 0)
  }
}

// If the tree pays a quote above the ceiling, this starts again without any such link.
fn go_around(edit forest: Forest, accepted: Accepted, ceiling: Int) {
  proved require is_finished(forest)
  proved require identical(forest.site.problem, accepted.problem)
  claim never panics except ["deep recursion"]
  claim terminates
  claim is_finished(forest) and identical(forest.site, old forest.site)

  if forest.dearest_quote() <= ceiling { return }
  fewer = without_quotes_above(ceiling, accepted.problem, accepted.quotes)
  var model = Forest(Site(fewer, accepted.clashes, accepted.quotes))
  stages.run(edit model)
  downsizing.try_smaller_cables(edit model, accepted.with_problem(fewer))
  restart.keep_the_better(edit forest, model)
}

// The highest quote among a tree's links, or 0 if they have none.
pub fn dearest_paid(tree: Tree, quotes: Quotes) -> Int {
  claim never panics
  claim terminates

  tree.uplinks.filter_map(slot => quotes.get(try slot?.link)).max() else 0
}

// Each link that's quoted above the ceiling is turned into one from a node to itself. That's never
// used, and keeps the others in their positions.
fn without_quotes_above(ceiling: Int, problem: Problem, quotes: Quotes) -> Problem {
  proved require rules.is_acceptable(problem, quotes)
  claim never panics
  claim terminates
  claim rules.is_acceptable(result, quotes)
  claim result.nodes.size == problem.nodes.size and result.links.size == problem.links.size

  var fewer = copy problem
  for position, edit link in fewer.links {
    if quotes.get(position) is some(quote) and quote > ceiling { link.b = link.a }
  }

  fewer
}
