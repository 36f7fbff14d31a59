// Which problems are refused, and what a tree promises, in terms that only proofs use. input.stet
// and check.stet are the code that tests for them.

import ../branchtree {
  Amount, BadClash, BadProblem, BadQuote, Cable, Clash, Link, Problem, Quotes, Tree, Uplink,
}
import ./cables { is_cheapest_adequate }

// A problem has to have fewer nodes than this, which is the most that graph's UnionFind can hold.
pub const node_limit = 1 << 32

pub spec fn is_acceptable(problem: Problem, quotes: Quotes) -> Bool {
  is_well_formed(problem) and not is_too_costly(problem, quotes)
}

pub spec fn is_well_formed(problem: Problem) -> Bool {
  problem.hub < problem.nodes.size
    and (every link in problem.links { not has_unknown_end(problem, link) })
    and problem.cables.size > 0
    and not has_too_much_load(problem)
}

// Whether a reason for refusing the problem is true of it.
pub spec fn is_wrong_with(problem: Problem, quotes: Quotes, reason: BadProblem) -> Bool {
  match reason {
    :unknown_hub => problem.hub >= problem.nodes.size
    :unknown_node(at) => at < problem.links.size and has_unknown_end(problem, problem.links[at])
    :no_cables => problem.cables.size == 0
    :loads_too_large => has_too_much_load(problem)
    :costs_too_large => is_too_costly(problem, quotes)
  }
}

spec fn has_unknown_end(problem: Problem, link: Link) -> Bool {
  link.a >= problem.nodes.size or link.b >= problem.nodes.size
}

spec fn has_too_much_load(problem: Problem) -> Bool {
  load_of_first(problem, problem.nodes.size) > Int.max_value()
}

spec fn is_too_costly(problem: Problem, quotes: Quotes) -> Bool {
  any at, link in problem.links {
    any cable in problem.cables {
      cost_of_link(link, quotes.get(at), cable) * (problem.nodes.size - 1) > Int.max_value()
    }
  }
}

pub spec fn cost_of_link(link: Link, quote: Amount?, cable: Cable) -> Int {
  if quote is some(sum) { sum } else { link.length * cable.price }
}

pub spec fn are_for_links(problem: Problem, quotes: Quotes) -> Bool {
  every link, _ in quotes { link < problem.links.size }
}

// Whether a reason for refusing the quotes is true of them.
pub spec fn is_stray(problem: Problem, quotes: Quotes, reason: BadQuote) -> Bool {
  quotes.has(reason.link) and reason.link >= problem.links.size
}

pub spec fn are_acceptable(problem: Problem, clashes: [Clash]) -> Bool {
  every clash in clashes {
    not has_unknown_link(problem, clash) and clash.first != clash.second
  }
}

// Whether a reason for refusing the clashes is true of them.
pub spec fn is_wrong_among(problem: Problem, clashes: [Clash], reason: BadClash) -> Bool {
  match reason {
    :unknown_link(at) => at < clashes.size and has_unknown_link(problem, clashes[at])
    :same_link(at) => at < clashes.size and clashes[at].first == clashes[at].second
  }
}

spec fn has_unknown_link(problem: Problem, clash: Clash) -> Bool {
  clash.first >= problem.links.size or clash.second >= problem.links.size
}

// The total load of the first `count` nodes, without the hub's.
pub spec fn load_of_first(problem: Problem, count: Int) -> Int {
  range_list(0, count).sum(node => {
    if node == problem.hub { 0 } else { problem.nodes.get(node)?.load else 0 }
  })
}

pub spec fn keeps_every_rule(
  problem: Problem,
  quotes: Quotes,
  clashes: [Clash],
  tree: Tree,
) -> Bool {
  could_be_built(problem, quotes, tree)
    and avoids(clashes, tree)
    and lists_the_unattached(problem, tree)
    and leaves_out_none_that_fits(problem, clashes, tree)
}

// Whether this is a tree that keeps every limit, with its true loads, cables and cost.
pub spec fn could_be_built(problem: Problem, quotes: Quotes, tree: Tree) -> Bool {
  hangs_from_hub(problem, tree)
    and loads_add_up(problem, tree)
    and has_enough_sockets(problem, tree)
    and links_are_within_limits(problem, tree)
    and cables_are_cheapest_adequate(problem, tree)
    and costs_add_up(problem, quotes, tree)
}

// Each uplink is one of the problem's links, and leads to the hub or to a connected node that's
// one step nearer to it.
pub spec fn hangs_from_hub(problem: Problem, tree: Tree) -> Bool {
  tree.uplinks.size == problem.nodes.size
    and problem.hub < tree.uplinks.size
    and tree.uplinks[problem.hub] is none
    and every node, slot in tree.uplinks {
      if slot is some(uplink) {
        uplink.link < problem.links.size
          and joins(problem.links[uplink.link], node, uplink.parent)
          and (uplink.parent == problem.hub or uplink_of(tree, uplink.parent) is not none)
          and uplink.depth == depth_of(tree, uplink.parent) + 1
      }
    }
}

pub spec fn loads_add_up(problem: Problem, tree: Tree) -> Bool {
  every node, slot in tree.uplinks {
    if slot is some(uplink) {
      uplink.load == load_behind(problem, tree, node, problem.nodes.size)
    }
  }
}

pub spec fn has_enough_sockets(problem: Problem, tree: Tree) -> Bool {
  every position, node in problem.nodes {
    if node.max_links is some(limit) { link_count(tree, position) <= limit }
  }
}

pub spec fn links_are_within_limits(problem: Problem, tree: Tree) -> Bool {
  every slot in tree.uplinks {
    if slot is some(uplink) {
      (if problem.max_branch_load is some(limit) { uplink.load <= limit })
        and (if problem.max_depth is some(limit) { uplink.depth <= limit })
    }
  }
}

pub spec fn cables_are_cheapest_adequate(problem: Problem, tree: Tree) -> Bool {
  every slot in tree.uplinks {
    if slot is some(uplink) {
      is_cheapest_adequate(problem.cables, uplink.load, uplink.cable)
    }
  }
}

pub spec fn costs_add_up(problem: Problem, quotes: Quotes, tree: Tree) -> Bool {
  tree.cost == tree.uplinks.sum(slot => slot?.cost else 0) and every slot in tree.uplinks {
    if slot is some(uplink) {
      uplink.link < problem.links.size
        and uplink.cable < problem.cables.size
        and uplink.cost == cost_of_link(
          problem.links[uplink.link],
          quotes.get(uplink.link),
          problem.cables[uplink.cable],
        )
    }
  }
}

pub spec fn avoids(clashes: [Clash], tree: Tree) -> Bool {
  every clash in clashes {
    not (is_built(tree, clash.first) and is_built(tree, clash.second))
  }
}

pub spec fn is_built(tree: Tree, link: Int) -> Bool {
  any slot in tree.uplinks { slot is some(uplink) and uplink.link == link }
}

// Whether two links are listed as a clash, in either order.
pub spec fn is_clash(clashes: [Clash], a: Int, b: Int) -> Bool {
  any clash in clashes {
    (clash.first == a and clash.second == b) or (clash.first == b and clash.second == a)
  }
}

// Whether a link clashes with one that's in the tree.
pub spec fn is_ruled_out(clashes: [Clash], tree: Tree, link: Int) -> Bool {
  any clash in clashes {
    (clash.first == link and is_built(tree, clash.second))
      or (clash.second == link and is_built(tree, clash.first))
  }
}

pub spec fn lists_the_unattached(problem: Problem, tree: Tree) -> Bool {
  tree.unattached == range_list(0, tree.uplinks.size)
    .filter(node => node != problem.hub and uplink_of(tree, node) is none)
}

// No link would attach another node to the tree as it stands.
pub spec fn leaves_out_none_that_fits(problem: Problem, clashes: [Clash], tree: Tree) -> Bool {
  every at, link in problem.links {
    if could_attach(problem, tree, link.a, link.b) or could_attach(problem, tree, link.b, link.a) {
      is_ruled_out(clashes, tree, at)
    }
  }
}

pub spec fn could_attach(problem: Problem, tree: Tree, node: Int, parent: Int) -> Bool {
  if not (0 <= node < problem.nodes.size and 0 <= parent < problem.nodes.size) { return false }
  load = branch_load(tree, parent) + problem.nodes[node].load
  not is_connected(problem, tree, node)
    and is_connected(problem, tree, parent)
    and (if problem.nodes[node].max_links is some(limit) { link_count(tree, node) < limit })
    and (if problem.nodes[parent].max_links is some(limit) { link_count(tree, parent) < limit })
    and (if problem.max_depth is some(limit) { depth_of(tree, parent) < limit })
    and (if problem.max_branch_load is some(limit) { load <= limit })
    and any cable in problem.cables { load <= cable.capacity }
}

pub spec fn no_exchange_is_cheaper(
  problem: Problem,
  quotes: Quotes,
  clashes: [Clash],
  tree: Tree,
) -> Bool {
  every rival: Tree, dropped: Int, added: Int {
    if could_be_built(problem, quotes, rival)
        and avoids(clashes, rival)
        and is_exchange(tree, rival, dropped, added) {
      tree.cost <= rival.cost
    }
  }
}

// Whether the rival drops an end node, adds an unattached one, and leaves every other node on the
// link that it had. Any load or cable may differ.
pub spec fn is_exchange(tree: Tree, rival: Tree, dropped: Int, added: Int) -> Bool {
  uplink_of(tree, dropped) is not none
    and child_count(tree.uplinks, dropped) == 0
    and uplink_of(rival, dropped) is none
    and uplink_of(tree, added) is none
    and uplink_of(rival, added) is not none
    and every node in 0..tree.uplinks.size {
      node == dropped
        or node == added
        or uplink_of(rival, node)?.link == uplink_of(tree, node)?.link
    }
}

// If the links that are quoted at 0 are a full tree that could be built, nothing is left out and
// nothing is paid.
pub spec fn is_free_if_laid(
  problem: Problem,
  quotes: Quotes,
  clashes: [Clash],
  tree: Tree,
) -> Bool {
  every laid: Tree {
    if is_laid(problem, quotes, clashes, laid) { tree.unattached.size == 0 and tree.cost == 0 }
  }
}

// Whether this is a tree over every node, within the limits and with no clash, whose links are just
// those that are quoted at 0.
pub spec fn is_laid(problem: Problem, quotes: Quotes, clashes: [Clash], tree: Tree) -> Bool {
  could_be_built(problem, quotes, tree)
    and avoids(clashes, tree)
    and (every node in 0..problem.nodes.size { is_connected(problem, tree, node) })
    and every link in 0..problem.links.size { is_built(tree, link) == (quotes.get(link) == 0) }
}

pub spec fn bound_is_unbeaten(problem: Problem, quotes: Quotes, tree: Tree) -> Bool {
  every rival: Tree {
    if is_tree_over(problem, quotes, rival, connected_in(problem, tree)) {
      tree.lower_bound <= rival.cost
    }
  }
}

// Whether this is a tree over just the included nodes, with its true cost. It may break any limit,
// and have any cable on any link.
pub spec fn is_tree_over(
  problem: Problem,
  quotes: Quotes,
  tree: Tree,
  is_included: [Bool],
) -> Bool {
  hangs_from_hub(problem, tree)
    and costs_add_up(problem, quotes, tree)
    and connected_in(problem, tree) == is_included
}

pub spec fn connected_in(problem: Problem, tree: Tree) -> [Bool] {
  range_list(0, tree.uplinks.size).map(node => is_connected(problem, tree, node))
}

pub spec fn is_connected(problem: Problem, tree: Tree, node: Int) -> Bool {
  node == problem.hub or uplink_of(tree, node) is not none
}

pub spec fn joins(link: Link, a: Int, b: Int) -> Bool {
  (link.a == a and link.b == b) or (link.a == b and link.b == a)
}

pub spec fn uplink_of(tree: Tree, node: Int) -> Uplink? {
  if 0 <= node < tree.uplinks.size { tree.uplinks[node] } else { none }
}

pub spec fn depth_of(tree: Tree, node: Int) -> Int { uplink_of(tree, node)?.depth else 0 }

// The load on the link by which a node's branch enters the hub. It's 0 for the hub itself.
pub spec fn branch_load(tree: Tree, node: Int) -> Int {
  decreases depth_of(tree, node)

  uplink = uplink_of(tree, node) else return 0
  if 0 < depth_of(tree, uplink.parent) < uplink.depth {
    branch_load(tree, uplink.parent)
  } else {
    uplink.load
  }
}

pub spec fn link_count(tree: Tree, node: Int) -> Int {
  child_count(tree.uplinks, node) + Int(uplink_of(tree, node) is not none)
}

pub spec fn child_count(uplinks: [Uplink?], node: Int) -> Int {
  uplinks.count(slot => slot is some(uplink) and uplink.parent == node)
}

// The total load of those of the first `count` nodes that depend on this node's uplink.
pub spec fn load_behind(problem: Problem, tree: Tree, node: Int, count: Int) -> Int {
  if not 0 < count <= problem.nodes.size { return 0 }
  last = count - 1
  load_behind(problem, tree, node, last)
    + if is_behind(tree, last, node) { problem.nodes[last].load } else { 0 }
}

// Whether the way from `source` to the hub takes this node's uplink.
pub spec fn is_behind(tree: Tree, source: Int, node: Int) -> Bool {
  decreases depth_of(tree, source)
  claim if result { depth_of(tree, node) <= depth_of(tree, source) }

  uplink = uplink_of(tree, source) else return false
  source == node
    or (depth_of(tree, uplink.parent) < uplink.depth and is_behind(tree, uplink.parent, node))
}
