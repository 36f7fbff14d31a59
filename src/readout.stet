// Reads the tree off a finished forest.

part proofs/tree_facts, proofs/rival_facts

import ../branchtree { Problem, Quotes, Tree, Uplink }
import ./bound
import ./cables
import ./exchange
import ./forest { Forest }
import ./growth
import ./places
import ./rules
import ./shape as shapes { Shape, link_cost }
import ./site { Neighbor, Site, has_link, stands_for }
import ./stages { is_finished }

internal fn tree_of(problem: Problem, quotes: Quotes, forest: Forest) -> Tree {
  spec shape = forest.shape
  proved require is_finished(forest)
  proved require identical(forest.site.problem, problem) and problem.nodes.size < rules.node_limit
  proved require identical(forest.site.quotes, quotes)
  claim never panics
  claim terminates
  claim rules.keeps_every_rule(problem, quotes, forest.site.clashes, result)
    and rules.bound_is_unbeaten(problem, quotes, result)
  claim rules.no_exchange_is_cheaper(problem, quotes, forest.site.clashes, result)
  claim result.cost == forest.cost
    and every node in result.unattached { shape.has(node) and not shape.is_attached(node) }

  var uplinks = List<Uplink?>(), unattached = List<Size>()
  for node, member in forest.members {
    invariant uplinks.size == node
      and every done, slot in uplinks { is_uplink_of(shape, done, slot) }

    uplinks.push(uplink_of(problem, forest, node))
    if not member.is_attached { unattached.push(node) }
  }

  is_connected = forest.members.map(member => member.is_attached)
  proof shapes.cost_fits(shape, 0, 0)
  spec unbounded = Tree { uplinks, unattached, cost: forest.cost, lower_bound: 0 }
  proof tree_keeps_every_rule(shape, unbounded)
  prove rules.is_tree_over(problem, quotes, unbounded, is_connected)

  lower_bound = bound.lower_bound(problem, quotes, is_connected)
  tree = Tree { uplinks, unattached, cost: forest.cost, lower_bound }
  proof {
    tree_keeps_every_rule(shape, tree)
    tree_has_no_cheaper_exchange(shape, tree)
  }

  tree
}

fn uplink_of(problem: Problem, forest: Forest, node: Size) -> Uplink? {
  spec shape = forest.shape
  proved require forest.is_sound() and shape.has(node) and identical(forest.site.problem, problem)
  claim never panics
  claim is_uplink_of(shape, node, result)

  member = forest.members[node]
  up = try member.up
  proof {
    shapes.level_is_small(shape, node)
    shapes.recabling_fits(shape, node, member.load)
  }

  prove any cable in problem.cables { forest.site.capacity <= cable.capacity }
  cable = cables.cheapest_for(problem.cables, member.load) else panic("no branch is overloaded")
  Uplink {
    parent: up.node,
    link: up.link,
    depth: member.depth,
    load: member.load,
    cable,
    cost: up.charge.cost(problem.cables[cable].price),
  }
}
