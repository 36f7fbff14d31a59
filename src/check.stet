// Tests a finished tree against the rules. It trusts nothing that the search worked out. The search
// is proved to pass it, so it's there for a build whose search has changed and isn't proved yet.

import bitset { BitSet }
import ../branchtree { Clash, Problem, Quotes, Tree }
import ./cables
import ./input { Accepted }
import ./rules

pub fn confirm(accepted: Accepted, tree: Tree) {
  if not passes(accepted.problem, tree, accepted.clashes, accepted.quotes) {
    panic("branchtree has a bug: its tree breaks a rule")
  }
}

fn passes(problem: Problem, tree: Tree, clashes: [Clash] = [], quotes: Quotes = Quotes()) -> Bool {
  proved require rules.is_acceptable(problem, quotes)
  claim never panics
  claim terminates
  claim result == rules.keeps_every_rule(problem, quotes, clashes, tree)

  has_sound_paths(problem, tree)
    and has_true_loads(problem, tree)
    and fits_sockets(problem, tree)
    and fits_limits(problem, tree)
    and has_right_cables(problem, tree)
    and has_true_costs(problem, quotes, tree)
    and has_no_clash(clashes, tree)
    and has_true_unattached(problem, tree)
    and has_no_room_left(problem, clashes, tree)
}

fn has_sound_paths(problem: Problem, tree: Tree) -> Bool {
  claim result == rules.hangs_from_hub(problem, tree)

  if tree.uplinks.size != problem.nodes.size or problem.hub >= tree.uplinks.size { return false }
  if tree.uplinks[problem.hub] is not none { return false }

  for node, slot in tree.uplinks {
    uplink = slot else continue
    link = problem.links.get(uplink.link) else return false
    ends = (node, uplink.parent)
    if ends != (link.a, link.b) and ends != (link.b, link.a) { return false }

    if uplink.parent == problem.hub {
      if uplink.depth != 1 { return false }
    } else {
      if uplink.parent >= tree.uplinks.size { return false }
      above = tree.uplinks[uplink.parent] else return false
      if uplink.depth != above.depth + 1 { return false }
    }
  }

  true
}

// Walks each node's load to the hub, and adds it to every link on the way.
fn has_true_loads(problem: Problem, tree: Tree) -> Bool {
  proved require rules.is_well_formed(problem) and rules.hangs_from_hub(problem, tree)
  claim result == rules.loads_add_up(problem, tree)

  var loads = List.filled(problem.nodes.size, 0)
  for source, node in problem.nodes {
    invariant every other, load in loads { load == rules.load_behind(problem, tree, other, source) }
    invariant every load in loads { 0 <= load <= rules.load_of_first(problem, source) }

    add_along_path(problem, tree, source, node.load, edit loads)
  }

  for node, slot in tree.uplinks {
    if slot is some(uplink) and uplink.load != loads[node] { return false }
  }

  true
}

fn add_along_path(problem: Problem, tree: Tree, source: Size, load: Int, edit loads: [Int]) {
  proved require rules.hangs_from_hub(problem, tree) and loads.size == tree.uplinks.size
  proved require source < loads.size and load >= 0
  proved require source == problem.hub or every before in loads { before + load <= Int.max_value() }
  claim every node in 0..loads.size {
    loads[node] == (old loads)[node] + if rules.is_behind(tree, source, node) { load } else { 0 }
  }

  var at = source
  while tree.uplinks[at] is some(uplink) {
    invariant every node in 0..loads.size {
      loads[node] + (if rules.is_behind(tree, at, node) { load } else { 0 })
        == (old loads)[node] + if rules.is_behind(tree, source, node) { load } else { 0 }
    }

    decreases rules.depth_of(tree, at)

    loads[at] += load
    at = uplink.parent
  }
}

fn fits_sockets(problem: Problem, tree: Tree) -> Bool {
  proved require rules.hangs_from_hub(problem, tree)
  claim result == rules.has_enough_sockets(problem, tree)

  used = link_counts(problem, tree)
  for position, node in problem.nodes {
    if node.max_links is some(limit) and used[position] > limit { return false }
  }

  true
}

fn link_counts(problem: Problem, tree: Tree) -> List<Int> {
  proved require rules.hangs_from_hub(problem, tree)
  claim result.size == problem.nodes.size
  claim every node, count in result { count == rules.link_count(tree, node) }

  var counts = tree.uplinks.map(slot => Int(slot is not none))
  for done, slot in tree.uplinks {
    invariant every node, count in counts {
      count == rules.child_count(tree.uplinks[..done], node) + Int(tree.uplinks[node] is not none)
    }

    if slot is some(uplink) { counts[uplink.parent] += 1 }
  }

  counts
}

fn fits_limits(problem: Problem, tree: Tree) -> Bool {
  claim result == rules.links_are_within_limits(problem, tree)

  for slot in tree.uplinks {
    uplink = slot else continue
    if problem.max_branch_load is some(limit) and uplink.load > limit { return false }
    if problem.max_depth is some(limit) and uplink.depth > limit { return false }
  }

  true
}

fn has_right_cables(problem: Problem, tree: Tree) -> Bool {
  claim result == rules.cables_are_cheapest_adequate(problem, tree)

  for slot in tree.uplinks {
    uplink = slot else continue
    if cables.cheapest_for(problem.cables, uplink.load) != uplink.cable { return false }
  }

  true
}

fn has_true_costs(problem: Problem, quotes: Quotes, tree: Tree) -> Bool {
  claim result == rules.costs_add_up(problem, quotes, tree)

  for slot in tree.uplinks {
    uplink = slot else continue
    link = problem.links.get(uplink.link) else return false
    cable = problem.cables.get(uplink.cable) else return false
    cost = if quotes.get(uplink.link) is some(quote) {
      i128(quote)
    } else {
      i128(link.length) * cable.price
    }

    if i128(uplink.cost) != cost { return false }
  }

  i128(tree.cost) == tree.uplinks.sum(slot => i128(slot?.cost else 0))
}

pub fn has_no_clash(clashes: [Clash], tree: Tree) -> Bool {
  claim never panics
  claim terminates
  claim result == rules.avoids(clashes, tree)

  built = links_of(tree)
  not clashes.any(clash => built.has(clash.first) and built.has(clash.second))
}

fn links_of(tree: Tree) -> BitSet {
  claim every link: Size { result.has(link) == rules.is_built(tree, link) }

  var built = BitSet()
  for slot in tree.uplinks {
    if slot is some(uplink) { built.add(uplink.link) }
  }

  built
}

// The links that clash with one in the tree.
fn ruled_out_by(clashes: [Clash], tree: Tree) -> BitSet {
  claim every link: Size { result.has(link) == rules.is_ruled_out(clashes, tree, link) }

  built = links_of(tree)
  var ruled_out = BitSet()
  for clash in clashes {
    if built.has(clash.first) { ruled_out.add(clash.second) }
    if built.has(clash.second) { ruled_out.add(clash.first) }
  }

  ruled_out
}

fn has_true_unattached(problem: Problem, tree: Tree) -> Bool {
  claim result == rules.lists_the_unattached(problem, tree)

  var missing = List<Size>()
  for node, slot in tree.uplinks {
    if node != problem.hub and slot is none { missing.push(node) }
  }

  tree.unattached == missing
}

fn has_no_room_left(problem: Problem, clashes: [Clash], tree: Tree) -> Bool {
  proved require rules.is_well_formed(problem) and rules.hangs_from_hub(problem, tree)
  claim result == rules.leaves_out_none_that_fits(problem, clashes, tree)

  used = link_counts(problem, tree)
  ruled_out = ruled_out_by(clashes, tree)
  for at, link in problem.links {
    if ruled_out.has(at) { continue }
    if could_attach(problem, tree, used, link.a, link.b)
        or could_attach(problem, tree, used, link.b, link.a) {
      return false
    }
  }

  true
}

fn could_attach(problem: Problem, tree: Tree, used: [Int], node: Size, parent: Size) -> Bool {
  proved require rules.hangs_from_hub(problem, tree) and used.size == problem.nodes.size
  proved require node < used.size and parent < used.size
  proved require every other, count in used { count == rules.link_count(tree, other) }
  claim result == rules.could_attach(problem, tree, node, parent)

  if node == problem.hub or tree.uplinks[node] is not none { return false }
  if parent != problem.hub and tree.uplinks[parent] is none { return false }
  if problem.nodes[node].max_links is some(limit) and used[node] >= limit { return false }
  if problem.nodes[parent].max_links is some(limit) and used[parent] >= limit { return false }
  if problem.max_depth is some(limit) and (tree.uplinks[parent]?.depth else 0) >= limit {
    return false
  }

  load = i128(branch_load(problem, tree, parent)) + problem.nodes[node].load
  if problem.max_branch_load is some(limit) and load > limit { return false }
  problem.cables.any(cable => load <= cable.capacity)
}

fn branch_load(problem: Problem, tree: Tree, node: Size) -> Int {
  proved require rules.hangs_from_hub(problem, tree)
  claim result == rules.branch_load(tree, node)

  var at = node
  while tree.uplinks[at] is some(uplink) {
    decreases rules.depth_of(tree, at)

    if uplink.parent == problem.hub { return uplink.load }
    at = uplink.parent
  }

  0
}
