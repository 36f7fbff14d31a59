// This file is only here for its proofs. They show that the rules in src/rules.stet, which mostly
// speak of one link at a time, give what a user expects of the whole tree.

import ./branchtree { Clash, Problem, Quotes, Tree }
import ./src/rules {
  branch_load, depth_of, hangs_from_hub, is_acceptable, is_behind, is_connected, keeps_every_rule,
  load_behind, load_of_first, uplink_of,
}

// Every connected node has a path to the hub, and its depth is that path's number of links.
pub proof fn a_path_exists(problem: Problem, tree: Tree, node: Int) {
  require hangs_from_hub(problem, tree)
  require node == problem.hub or uplink_of(tree, node) is not none
  claim is_path(tree, way_up(tree, node), node, problem.hub)
  claim way_up(tree, node).size == depth_of(tree, node) + 1
  decreases depth_of(tree, node)

  if uplink_of(tree, node) is some(uplink) { a_path_exists(problem, tree, uplink.parent) }
}

// There is no other path, even one that takes some links away from the hub.
pub proof fn no_other_path_exists(problem: Problem, tree: Tree, node: Int, path: [Int]) {
  require hangs_from_hub(problem, tree), is_path(tree, path, node, problem.hub)
  claim path == way_up(tree, node)
  decreases path.size

  if path.size > 1 { no_other_path_exists(problem, tree, path[1], path[1..]) }
}

// No cable burns out, and no branch is overloaded, when every node is at its full load.
pub proof fn nothing_is_overloaded(
  problem: Problem,
  quotes: Quotes,
  clashes: [Clash],
  tree: Tree,
  node: Int,
) {
  require keeps_every_rule(problem, quotes, clashes, tree)
  claim if uplink_of(tree, node) is some(uplink) {
    flow_through(problem, tree, node) <= problem.cables[uplink.cable].capacity
      and if problem.max_branch_load is some(limit) { flow_through(problem, tree, node) <= limit }
  }

  if uplink_of(tree, node) is not none {
    flow_is_load_behind(problem, tree, node, problem.nodes.size)
  }
}

// No link is the uplink of two nodes, so no quote is paid twice.
pub proof fn no_link_is_paid_for_twice(problem: Problem, tree: Tree, node: Int, other: Int) {
  require hangs_from_hub(problem, tree), node != other
  claim if uplink_of(tree, node) is some(uplink) { uplink_of(tree, other)?.link != uplink.link }
}

// With no limits, and a cable that can carry everything, no link leads from the tree to a node
// that's left out. So the limits are the only excuse for leaving out a node that can be reached.
pub proof fn only_limits_leave_nodes_out(problem: Problem, quotes: Quotes, tree: Tree) {
  require is_acceptable(problem, quotes), keeps_every_rule(problem, quotes, [], tree)
  require problem.max_depth is none, problem.max_branch_load is none
  require every node in problem.nodes { node.max_links is none }
  require any cable in problem.cables {
    cable.capacity >= load_of_first(problem, problem.nodes.size)
  }

  claim every link in problem.links {
    is_connected(problem, tree, link.a) == is_connected(problem, tree, link.b)
  } by {
    branch_leaves_room(problem, quotes, tree, link.a, link.b)
    branch_leaves_room(problem, quotes, tree, link.b, link.a)
  }
}

// A walk from one node to another over the tree's links, in either direction, that visits no node
// twice.
pub spec fn is_path(tree: Tree, path: [Int], from: Int, to: Int) -> Bool {
  path.size > 0
    and path[0] == from
    and path[path.size - 1] == to
    and (every i in 1..path.size { are_linked(tree, path[i - 1], path[i]) })
    and every j in 0..path.size {
      every i in 0..j { path[i] != path[j] }
    }
}

spec fn are_linked(tree: Tree, a: Int, b: Int) -> Bool {
  (uplink_of(tree, a) is some(uplink) and uplink.parent == b)
    or (uplink_of(tree, b) is some(uplink) and uplink.parent == a)
}

// A node, its parent, that node's parent, and so on.
pub spec fn way_up(tree: Tree, node: Int) -> [Int] {
  decreases depth_of(tree, node)
  claim result.size > 0 and result[0] == node
  claim every other in result { depth_of(tree, other) <= depth_of(tree, node) }

  uplink = uplink_of(tree, node) else return [node]
  if depth_of(tree, uplink.parent) >= uplink.depth { return [node] }
  [node] + way_up(tree, uplink.parent)
}

// The total load of the nodes that have this one on their path to the hub.
pub spec fn flow_through(problem: Problem, tree: Tree, node: Int) -> Int {
  flow_from_first(problem, tree, node, problem.nodes.size)
}

spec fn flow_from_first(problem: Problem, tree: Tree, node: Int, count: Int) -> Int {
  range_list(0, count).sum(source => {
    if way_up(tree, source).has(node) { problem.nodes.get(source)?.load else 0 } else { 0 }
  })
}

proof fn flow_is_load_behind(problem: Problem, tree: Tree, node: Int, count: Int) {
  require uplink_of(tree, node) is not none, 0 <= count <= problem.nodes.size
  claim flow_from_first(problem, tree, node, count) == load_behind(problem, tree, node, count)
  decreases count

  if count > 0 {
    flow_is_load_behind(problem, tree, node, count - 1)
    behind_means_on_the_way(tree, count - 1, node)
  }
}

proof fn behind_means_on_the_way(tree: Tree, source: Int, node: Int) {
  require uplink_of(tree, node) is not none
  claim is_behind(tree, source, node) == way_up(tree, source).has(node)
  decreases depth_of(tree, source)

  if uplink_of(tree, source) is some(uplink) and depth_of(tree, uplink.parent) < uplink.depth {
    behind_means_on_the_way(tree, uplink.parent, node)
  }
}

proof fn branch_leaves_room(
  problem: Problem,
  quotes: Quotes,
  tree: Tree,
  node: Int,
  outsider: Int,
) {
  require keeps_every_rule(problem, quotes, [], tree), 0 <= outsider < problem.nodes.size
  claim if not is_connected(problem, tree, outsider) {
    branch_load(tree, node) + problem.nodes[outsider].load
      <= load_of_first(problem, problem.nodes.size)
  }

  decreases depth_of(tree, node)

  if is_connected(problem, tree, outsider) { return }
  load_leaves_room(problem, tree, node, outsider, problem.nodes.size)
  if uplink_of(tree, node) is some(uplink) {
    branch_leaves_room(problem, quotes, tree, uplink.parent, outsider)
  }
}

proof fn load_leaves_room(problem: Problem, tree: Tree, node: Int, outsider: Int, count: Int) {
  require hangs_from_hub(problem, tree), 0 <= count <= problem.nodes.size
  require 0 <= outsider < problem.nodes.size, not is_connected(problem, tree, outsider)
  claim load_behind(problem, tree, node, count) >= 0
  claim load_behind(problem, tree, node, count)
      + (if outsider < count { problem.nodes[outsider].load } else { 0 })
    <= load_of_first(problem, count)
  decreases count

  if count > 0 { load_leaves_room(problem, tree, node, outsider, count - 1) }
}
