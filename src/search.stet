// Finds a problem's tree. Unless that's already laid, it runs one search with everything to choose
// from, and then any second searches without the dear cables or the dear quotes.
//
// A function that has a `proved require` is `internal` throughout this folder. If it were `pub`,
// every program that uses the package would have to prove the whole search again to be released.

import ../branchtree { Tree }
import ./detour
import ./downsizing
import ./forest { Forest }
import ./input { Accepted }
import ./laid
import ./readout
import ./rules
import ./site { Site }
import ./stages

// If the problem has clashes, `plain` is the tree that it got without them.
pub fn find_tree(accepted: Accepted, plain: Tree? = none) -> Tree {
  claim never panics except ["deep recursion"]
  claim terminates
  claim rules.keeps_every_rule(accepted.problem, accepted.quotes, accepted.clashes, result)
    and rules.bound_is_unbeaten(accepted.problem, accepted.quotes, result)
  claim rules.no_exchange_is_cheaper(accepted.problem, accepted.quotes, accepted.clashes, result)
  claim rules.is_free_if_laid(accepted.problem, accepted.quotes, accepted.clashes, result)

  var forest = Forest(Site(accepted.problem, accepted.clashes, accepted.quotes))
  if not laid.is_already_laid(edit forest, accepted.quotes) {
    stages.run(edit forest)
    downsizing.try_smaller_cables(edit forest, accepted)
    detour.try_ways_around(edit forest, accepted, plain)
  }

  readout.tree_of(accepted.problem, accepted.quotes, forest)
}
