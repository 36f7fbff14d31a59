// Helps to find a way around dear quotes. Until the tree is full, the search takes any link that it
// needs, and going around one afterward may call for a change to every branch. So it's also run
// without those links, and that tree is a second start.

import ../branchtree { Problem, Quotes, Tree }
import ./attaching
import ./forest { Forest }
import ./growth
import ./rules

// The highest quote among a tree's links, or 0 if they have none.
pub fn dearest_paid(tree: Tree, quotes: Quotes) -> Int {
  claim never panics
  claim terminates

  tree.uplinks.filter_map(slot => quotes.get(try slot?.link)).max() else 0
}

// Each link that's quoted above the ceiling is turned into one from a node to itself. That's never
// used, and keeps the others in their positions.
internal fn without_quotes_above(ceiling: Int, problem: Problem, quotes: Quotes) -> Problem {
  proved require rules.is_acceptable(problem, quotes)
  claim never panics
  claim terminates
  claim rules.is_acceptable(result, quotes)
  claim result.nodes.size == problem.nodes.size and result.links.size == problem.links.size

  var fewer = copy problem
  for position, edit link in fewer.links {
    if quotes.get(position) is some(quote) and quote > ceiling { link.b = link.a }
  }

  fewer
}

// Attaches each loose node by the link that it has in the model, where that fits.
internal fn imitate(edit forest: Forest, model: Forest) {
  proved require forest.is_sound() and forest.shape.is_settled()
  proved require model.is_sound() and model.members.size == forest.members.size
  claim never panics
  claim terminates
  claim growth.has_grown(old forest.shape, forest)

  for node in model.subtree(model.site.hub) {
    invariant growth.has_grown(old forest.shape, forest)

    link = model.members[node].up?.link else continue
    up = forest.site.neighbors[node].first_where(up => up.link == link) else continue
    attaching.attach_if_it_fits(edit forest, node, up)
  }

  forest.commit()
}
