// Searches again without the dear cables. Until the tree is full, a search loads a branch as far as
// any cable allows, however dear that is, and small changes can't thin the branch out afterward.

import ../branchtree { Amount, Problem }
import ./counting
import ./forest { Forest }
import ./input { Accepted }
import ./restart { is_model_for }
import ./site { Site }
import ./stages { is_finished }

// Ends with a tree that has more nodes, or as many at no higher cost.
internal fn try_smaller_cables(edit forest: Forest, accepted: Accepted) {
  proved require is_finished(forest) and identical(forest.site.problem, accepted.problem)
  claim never panics except ["deep recursion"]
  claim terminates
  claim is_finished(forest) and identical(forest.site, old forest.site)

  // If each node can start on a branch of its own, nodes only share a dear cable where that pays.
  // More searches would then save little, and take several times as long.
  if has_a_feeder_each(forest.site) { return }
  if best_of(smaller_trees(forest, accepted)) is some(model) {
    restart.keep_the_better(edit forest, model)
  }
}

// The tree without the largest dear cable, then the one without the next too, and so on while that
// could connect as many nodes as the one before.
fn smaller_trees(forest: Forest, accepted: Accepted) -> List<Forest> {
  proved require is_finished(forest) and identical(forest.site.problem, accepted.problem)
  claim never panics except ["deep recursion"]
  claim terminates
  claim every model in result { is_model_for(model, forest) }

  var problem = copy accepted.problem, models = List<Forest>(), connected = forest.connected_count()
  for capacity in reverse smaller_capacities(forest.site) {
    invariant every model in models { is_model_for(model, forest) }
    invariant identical(problem, Problem {
      ..accepted.problem,
      max_branch_load: problem.max_branch_load,
    })

    if counting.most_nodes(forest.site, capacity) < connected { break }
    problem.max_branch_load = capacity
    var model = Forest(Site(problem, accepted.clashes, accepted.quotes))
    stages.run(edit model)
    connected = model.connected_count()
    models.push(model)
  }

  models
}

// Works back from the last tree to the first, with each as a new start for the one before it.
fn best_of(take models: List<Forest>) -> Forest? {
  spec given = old models
  proved require every model in models { is_model_for(model, models[0]) }
  claim never panics except ["deep recursion"]
  claim terminates
  claim if result is some(best) { given.size > 0 and is_model_for(best, given[0]) }

  var best = try models.pop()
  while models.pop() is some(model) {
    decreases models.size

    smaller = replace(edit best, model)
    restart.keep_the_better(edit best, smaller)
  }

  best
}

// The tighter limits on a branch that would each rule out a dear cable, smallest first. A cable is
// dear if it costs a fifth more than the next size down.
fn smaller_capacities(site: Site) -> List<Amount> {
  claim never panics
  claim terminates

  total = site.loads.sum(load => i128(load)) - site.loads[site.hub]
  var capacities = List<Amount>()
  for at in 1..site.useful_cables.size {
    (smaller, larger) = (site.useful_cables[at - 1], site.useful_cables[at])
    if smaller.capacity >= site.capacity or smaller.capacity > total { break }
    if 5 * i128(larger.price) >= 6 * i128(smaller.price) { capacities.push(smaller.capacity) }
  }

  capacities
}

// Whether the hub has a socket for every other node, and a link to it.
fn has_a_feeder_each(site: Site) -> Bool {
  claim never panics
  claim terminates

  linked = Set.of(site.neighbors[site.hub].map(up => up.node))
  min(site.sockets[site.hub], linked.size) == site.node_count() - 1
}
