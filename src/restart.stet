// Uses the tree of a second search, which had less to choose from, as a new start for the first.
// That search's forest is called the model. detour.stet and downsizing.stet each run such searches.

import ./attaching
import ./forest { Forest }
import ./growth
import ./stages { is_finished }

// Builds the model's tree with everything to choose from again, and finishes it. It keeps the tree
// that has more nodes, or as many at a lower cost.
internal fn keep_the_better(edit forest: Forest, model: Forest) {
  proved require is_finished(forest) and is_model_for(model, forest)
  claim never panics except ["deep recursion"]
  claim terminates
  claim is_finished(forest) and identical(forest.site, old forest.site)

  var other = Forest(forest.site)
  imitate(edit other, model)
  stages.fill(edit other)
  stages.finish(edit other)
  if (-other.connected_count(), other.cost) < (-forest.connected_count(), forest.cost) {
    forest = other
  }
}

// Attaches each loose node by the link that it has in the model, where that fits.
fn imitate(edit forest: Forest, model: Forest) {
  proved require forest.is_sound() and forest.shape.is_settled()
  proved require model.is_sound() and model.members.size == forest.members.size
  claim never panics
  claim terminates
  claim growth.has_grown(old forest.shape, forest)

  for node in model.subtree(model.site.hub) {
    invariant growth.has_grown(old forest.shape, forest)

    link = model.members[node].up?.link else continue
    up = forest.site.neighbors[node].first_where(up => up.link == link) else continue
    attaching.attach_if_it_fits(edit forest, node, up)
  }

  forest.commit()
}

pub spec fn is_model_for(model: Forest, forest: Forest) -> Bool {
  is_finished(model) and model.members.size == forest.members.size
}
