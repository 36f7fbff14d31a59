// Runs the stages of the search in order, and reads the tree off the forest that they leave.
//
// A function that has a `proved require` is `internal` throughout this folder. If it were `pub`,
// every program that uses the package would have to prove the whole search again to be released.

part proofs/tree_facts, proofs/rival_facts, proofs/laid_facts

import ../branchtree { Problem, Quotes, Tree, Uplink }
import ./bound
import ./bumping
import ./cables
import ./counting
import ./detour
import ./exchange
import ./forest as forests { Forest }
import ./growth
import ./improve
import ./input { Accepted }
import ./laid
import ./lookahead
import ./places
import ./rebuild
import ./repack
import ./room
import ./rules
import ./savings
import ./shape as shapes { Shape, link_cost }
import ./site { Neighbor, Site, has_every_link, has_link, stands_for }
import ./trade

// Rebuilding a repacked tree gets about this many tries, so that it's quick even for a large one.
const tries_to_straighten = 20_000

// With more clashes than this, each search takes seconds.
const many_clashes = 10_000_000

// `unavoided` is the dearest quote that the tree paid when there were no clashes.
pub fn find_tree(accepted: Accepted, unavoided: Int = 0) -> Tree {
  claim never panics except ["deep recursion"]
  claim terminates
  claim rules.keeps_every_rule(accepted.problem, accepted.quotes, accepted.clashes, result)
    and rules.bound_is_unbeaten(accepted.problem, accepted.quotes, result)
  claim rules.no_exchange_is_cheaper(accepted.problem, accepted.quotes, accepted.clashes, result)
  claim rules.is_free_if_laid(accepted.problem, accepted.quotes, accepted.clashes, result)

  var forest = Forest(Site(accepted.problem, accepted.clashes, accepted.quotes))
  if not is_already_laid(edit forest, accepted.quotes) {
    weigh_quotes(edit forest, accepted, unavoided)
  }

  tree_of(accepted.problem, accepted.quotes, forest)
}

// Connects every node by the links that are quoted at 0, or else leaves the forest as it was.
fn is_already_laid(edit forest: Forest, quotes: Quotes) -> Bool {
  proved require is_unlinked(forest) and identical(forest.site.quotes, quotes)
  claim never panics
  claim terminates
  claim identical(forest.site, old forest.site)
  claim if result {
    is_finished(forest)
      and forest.cost == 0
      and every node in 0..forest.shape.size() { forest.shape.is_attached(node) }
  } else {
    is_unlinked(forest) and every tree: Tree { not is_laid_on(forest.shape, tree) }
  }

  checkpoint = forest.checkpoint()
  laid.lay(edit forest, quotes)
  if forest.is_full() {
    proof free_shape_costs_nothing(forest.shape)
    return true
  }

  prove every tree: Tree { not is_laid_on(forest.shape, tree) } by {
    if is_laid_on(forest.shape, tree) { laid_tree_is_attached(forest.shape, tree) }
  }

  forest.undo_to(checkpoint)
  false
}

// Searches with every link, and then without the dear quotes that the tree pays.
fn weigh_quotes(edit forest: Forest, accepted: Accepted, unavoided: Int) {
  proved require is_unlinked(forest) and identical(forest.site.problem, accepted.problem)
  claim never panics except ["deep recursion"]
  claim terminates
  claim is_finished(forest) and identical(forest.site, old forest.site)

  weigh_cables(edit forest, accepted)

  // A way around that didn't pay without the clashes isn't worth a slow search with them.
  lowest = if accepted.clashes.size > many_clashes { unavoided } else { 0 }

  // There may be no way around the cheaper quotes, so the dearest are first avoided by themselves.
  half = forest.dearest_quote() / 2
  if half >= lowest { go_around(edit forest, accepted, half) }
  if lowest == 0 and accepted.quotes.any((_, quote) => 0 < quote <= half) {
    go_around(edit forest, accepted, 0)
  }
}

// If the tree pays a quote above the ceiling, this starts again without any such link.
fn go_around(edit forest: Forest, accepted: Accepted, ceiling: Int) {
  proved require is_finished(forest)
  proved require identical(forest.site.problem, accepted.problem)
  claim never panics except ["deep recursion"]
  claim terminates
  claim is_finished(forest) and identical(forest.site, old forest.site)

  if forest.dearest_quote() <= ceiling { return }
  fewer = detour.without_quotes_above(ceiling, accepted.problem, accepted.quotes)
  var model = Forest(Site(fewer, accepted.clashes, accepted.quotes))
  weigh_cables(edit model, accepted.with_problem(fewer))
  keep_the_better(edit forest, model)
}

// Until the tree is full, the search loads a branch as far as any cable allows, however dear that
// is. So it's run again without the largest dear cable, then without the next too, and so on while
// that could connect as many nodes. Each of those trees is a second start for the one before.
fn weigh_cables(edit forest: Forest, accepted: Accepted) {
  proved require is_unlinked(forest) and identical(forest.site.problem, accepted.problem)
  claim never panics except ["deep recursion"]
  claim terminates
  claim is_finished(forest) and identical(forest.site, old forest.site)

  run_stages(edit forest)

  // If each node can start on a branch of its own, nodes only share a dear cable where that pays.
  // More searches would then save little, and take several times as long.
  if counting.has_a_feeder_each(forest.site) { return }

  var problem = copy accepted.problem, lighter = List<Forest>(), connected = connected_count(forest)
  for capacity in reverse counting.smaller_capacities(forest.site) {
    invariant every model in lighter { is_model_for(model, forest) }
    invariant identical(problem, Problem {
      ..accepted.problem,
      max_branch_load: problem.max_branch_load,
    })

    if counting.most_nodes(forest.site, capacity) < connected { break }
    problem.max_branch_load = capacity
    var model = Forest(Site(problem, accepted.clashes, accepted.quotes))
    run_stages(edit model)
    connected = connected_count(model)
    lighter.push(model)
  }

  var best = lighter.pop() else return
  while lighter.pop() is some(model) {
    invariant is_model_for(best, forest) and every other in lighter { is_model_for(other, forest) }
    decreases lighter.size

    smaller = replace(edit best, model)
    keep_the_better(edit best, smaller)
  }

  keep_the_better(edit forest, best)
}

// Starts again from the tree of a search that had less to choose from. It keeps the tree that has
// more nodes, or as many at a lower cost.
fn keep_the_better(edit forest: Forest, model: Forest) {
  proved require is_finished(forest) and is_model_for(model, forest)
  claim never panics except ["deep recursion"]
  claim terminates
  claim is_finished(forest) and identical(forest.site, old forest.site)

  var other = Forest(forest.site)
  detour.imitate(edit other, model)
  fill(edit other)
  finish(edit other)
  if (-connected_count(other), other.cost) < (-connected_count(forest), forest.cost) {
    forest = other
  }
}

fn connected_count(forest: Forest) -> Size { forest.members.count(member => member.up is not none) }

fn run_stages(edit forest: Forest) {
  proved require is_unlinked(forest)
  claim never panics except ["deep recursion"]
  claim terminates
  claim is_finished(forest) and identical(forest.site, old forest.site)

  savings.build_star(edit forest)

  // A node with no link to the hub has the most to save, so it's placed before any merge.
  growth.grow(edit forest)
  savings.merge_branches(edit forest)
  fill(edit forest)

  // This takes the longest, and it's only with clashes that the other stages need it.
  if forest.site.clash_count > 0 { rebuild.rebuild(edit forest) }

  // A repacked tree wanders too much for moves and swaps to straighten it.
  if repack.repack(edit forest) {
    rounds = min(rebuild.full_rounds, tries_to_straighten / forest.members.size)
    rebuild.rebuild(edit forest, rounds)
  }

  finish(edit forest)
}

// Attaches as many nodes as it can, whatever that costs.
fn fill(edit forest: Forest) {
  proved require forest.is_sound() and forest.shape.is_settled()
  claim never panics except ["deep recursion"]
  claim terminates
  claim growth.has_grown(old forest.shape, forest)

  // Making room gives up no node, so it comes first. Either of the others may open up more for it.
  loop {
    decreases forest.shape.loose_count()

    room.attach_the_rest(edit forest)
    if not trade.trade(edit forest) and not lookahead.look_ahead(edit forest) { break }
  }

  // Bumping disturbs the tree the most, so it's only for the nodes that nothing else could place.
  bumping.bump_in_the_rest(edit forest)
}

fn finish(edit forest: Forest) {
  proved require forest.is_sound() and forest.shape.is_settled()
  claim never panics except ["deep recursion"]
  claim terminates
  claim is_finished(forest) and identical(forest.site, old forest.site)

  // A cheaper tree may have room where the last one had none.
  loop {
    decreases forest.shape.loose_count()

    improve.improve(edit forest)
    if not growth.grow(edit forest) and not trade.trade(edit forest) { break }
  }
}

spec fn is_unlinked(forest: Forest) -> Bool {
  forest.is_sound()
    and forest.shape.is_within_limits()
    and every node in 0..forest.shape.size() { forest.shape.is_root(node) }
}

spec fn is_model_for(model: Forest, forest: Forest) -> Bool {
  is_finished(model) and model.members.size == forest.members.size
}

// Whether the tree keeps every limit, has room for no other node, and has no exchange left.
spec fn is_finished(forest: Forest) -> Bool {
  shape = forest.shape
  forest.is_sound()
    and shape.is_settled()
    and growth.has_no_room_left(shape)
    and exchange.has_none_left(shape)
}

fn tree_of(problem: Problem, quotes: Quotes, forest: Forest) -> Tree {
  spec shape = forest.shape
  proved require is_finished(forest)
  proved require identical(forest.site.problem, problem) and problem.nodes.size < rules.node_limit
  proved require identical(forest.site.quotes, quotes)
  claim never panics
  claim terminates
  claim rules.keeps_every_rule(problem, quotes, forest.site.clashes, result)
    and rules.bound_is_unbeaten(problem, quotes, result)
  claim rules.no_exchange_is_cheaper(problem, quotes, forest.site.clashes, result)
  claim result.cost == forest.cost
    and every node in result.unattached { shape.has(node) and not shape.is_attached(node) }

  var uplinks = List<Uplink?>(), unattached = List<Size>()
  for node, member in forest.members {
    invariant uplinks.size == node
      and every done, slot in uplinks { is_uplink_of(shape, done, slot) }

    uplinks.push(uplink_of(problem, forest, node))
    if not member.is_attached { unattached.push(node) }
  }

  is_connected = forest.members.map(member => member.is_attached)
  proof shapes.cost_fits(shape, 0, 0)
  spec unbounded = Tree { uplinks, unattached, cost: forest.cost, lower_bound: 0 }
  proof tree_keeps_every_rule(shape, unbounded)
  prove rules.is_tree_over(problem, quotes, unbounded, is_connected)

  lower_bound = bound.lower_bound(problem, quotes, is_connected)
  tree = Tree { uplinks, unattached, cost: forest.cost, lower_bound }
  proof {
    tree_keeps_every_rule(shape, tree)
    tree_has_no_cheaper_exchange(shape, tree)
  }

  tree
}

fn uplink_of(problem: Problem, forest: Forest, node: Size) -> Uplink? {
  spec shape = forest.shape
  proved require forest.is_sound() and shape.has(node) and identical(forest.site.problem, problem)
  claim never panics
  claim is_uplink_of(shape, node, result)

  member = forest.members[node]
  up = try member.up
  proof {
    shapes.level_is_small(shape, node)
    shapes.recabling_fits(shape, node, member.load)
  }

  prove any cable in problem.cables { forest.site.capacity <= cable.capacity }
  cable = cables.cheapest_for(problem.cables, member.load) else panic("no branch is overloaded")
  Uplink {
    parent: up.node,
    link: up.link,
    depth: member.depth,
    load: member.load,
    cable,
    cost: up.charge.cost(problem.cables[cable].price),
  }
}
