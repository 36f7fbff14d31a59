// Why the tree that's read off a settled shape keeps the rules in rules.stet.

part of readout

spec fn is_uplink_of(shape: Shape, node: Int, slot: Uplink?) -> Bool {
  uplink = slot else return shape.is_root(node)
  (spot, catalog) = (shape.at(node), shape.site.problem.cables)
  uplink.parent == spot.parent
    and uplink.link == spot.link
    and uplink.depth == spot.level
    and uplink.load == shape.load(node)
    and cables.is_cheapest_adequate(catalog, uplink.load, uplink.cable)
    and uplink.cost == link_cost(shape.site, spot.charge, uplink.load)
}

spec fn is_read_off(shape: Shape, tree: Tree) -> Bool {
  shape.is_tidy()
    and tree.uplinks.size == shape.size()
    and every node, slot in tree.uplinks { is_uplink_of(shape, node, slot) }
}

// Whether each node has the same parent and link in both, or is a root in both.
spec fn has_parents_of(shape: Shape, tree: Tree) -> Bool {
  tree.uplinks.size == shape.size() and every node, slot in tree.uplinks {
    if slot is some(uplink) {
      uplink.parent == shape.parent(node) and uplink.link == shape.at(node).link
    } else {
      shape.is_root(node)
    }
  }
}

// Whether the tree has the shape's links and depths, whatever loads and cables it gives them.
spec fn has_links_of(shape: Shape, tree: Tree) -> Bool {
  has_parents_of(shape, tree)
    and every node in 0..shape.size() { rules.depth_of(tree, node) == shape.level(node) }
}

proof fn node_in_tree(shape: Shape, tree: Tree, node: Int) {
  require is_read_off(shape, tree), shape.has(node)
  claim rules.is_connected(shape.site.problem, tree, node) == shape.is_attached(node)
  claim rules.depth_of(tree, node) == shape.level(node)
  claim rules.link_count(tree, node) == shape.site.sockets[node] - shape.free_sockets(node)

  prove tree.uplinks.map(slot => slot is some(uplink) and uplink.parent == node)
    == range_list(0, shape.size()).map(child => shape.parent(child) == node)
  prove tree.uplinks.map(slot => slot is some(uplink) and uplink.parent == node).count(flag => flag)
    == rules.child_count(tree.uplinks, node)
}

proof fn behind_is_under(shape: Shape, tree: Tree, source: Int, node: Int) {
  require has_links_of(shape, tree), shape.has(source), not shape.is_root(node)
  claim rules.is_behind(tree, source, node) == shape.is_under(source, node)
  decreases shape.level(source)

  if not shape.is_root(source) { behind_is_under(shape, tree, shape.parent(source), node) }
}

proof fn load_in_tree(shape: Shape, tree: Tree, node: Int, count: Int) {
  require has_links_of(shape, tree), not shape.is_root(node), 0 <= count <= shape.size()
  claim rules.load_behind(shape.site.problem, tree, node, count)
    == range_list(0, count).sum(source => shape.load_from(source, node))
  decreases count

  if count == 0 { return }
  load_in_tree(shape, tree, node, count - 1)
  behind_is_under(shape, tree, count - 1, node)
  prove shape.site.loads[count - 1] == shape.site.problem.nodes[count - 1].load
}

proof fn room_in_tree(shape: Shape, tree: Tree, node: Int, extra: Int) {
  require is_read_off(shape, tree), shape.has(node), shape.is_attached(node)
  require rules.branch_load(tree, node) + extra <= shape.site.capacity
  claim shape.has_room(node, extra)
  decreases shape.level(node)

  if shape.is_root(node) { return }
  parent = shape.parent(node)
  if parent == shape.site.hub { return }

  room_in_tree(shape, tree, parent, extra)
  prove shape.is_under(parent, parent) and shape.is_under(node, parent)
}

proof fn stuck_node_cannot_attach(shape: Shape, tree: Tree, node: Int, parent: Int, link: Int) {
  spec site = shape.site

  require is_read_off(shape, tree),
    growth.has_no_room_left(shape),
    shape.has(node),
    shape.has(parent)
  require has_link(site.neighbors, node, parent, link), has_link(site.neighbors, parent, node, link)

  claim if rules.could_attach(site.problem, tree, node, parent) { not shape.is_clear(link) }

  if not rules.could_attach(site.problem, tree, node, parent) { return }
  node_in_tree(shape, tree, node)
  node_in_tree(shape, tree, parent)
  shapes.loose_node_is_alone(shape, node)
  unfold stands_for(
    site.problem, site.quotes, site.loads, site.sockets, site.capacity, site.deepest,
  )
  room_in_tree(shape, tree, parent, shape.load(node))
  prove shape.free_sockets(node) > 0 and shape.has_place(parent, shape.load(node), 0)
}

proof fn clear_in_tree(shape: Shape, tree: Tree, link: Int) {
  require has_parents_of(shape, tree)
  claim shape.is_clear(link) == not rules.is_ruled_out(shape.site.clashes, tree, link)
}

proof fn tree_avoids_clashes(shape: Shape, tree: Tree) {
  spec clashes = shape.site.clashes

  require has_parents_of(shape, tree), shape.has_no_clash()

  claim rules.avoids(clashes, tree)
}

proof fn tree_hangs_from_hub(shape: Shape, tree: Tree) {
  spec problem = shape.site.problem

  require is_read_off(shape, tree)

  claim rules.hangs_from_hub(problem, tree) and rules.loads_add_up(problem, tree)
  claim every node in 0..shape.size() {
    rules.is_connected(problem, tree, node) == shape.is_attached(node)
  }

  prove every node in 0..shape.size() {
    rules.is_connected(problem, tree, node) == shape.is_attached(node)
      and rules.depth_of(tree, node) == shape.level(node)
  }

  prove every node in 0..shape.size() {
    shape.is_root(node) or rules.load_behind(problem, tree, node, shape.size()) == shape.load(node)
  } by {
    load_in_tree(shape, tree, node, shape.size())
  }
}

proof fn tree_keeps_limits(shape: Shape, tree: Tree) {
  spec site = shape.site

  require is_read_off(shape, tree), shape.is_settled(), shape.is_within_capacity()

  claim rules.has_enough_sockets(site.problem, tree)
    and rules.links_are_within_limits(site.problem, tree)

  prove every node in 0..shape.size() { rules.link_count(tree, node) <= site.sockets[node] } by {
    node_in_tree(shape, tree, node)
  }
}

proof fn tree_has_true_costs(shape: Shape, tree: Tree) {
  require is_read_off(shape, tree), tree.cost == shape.cost()
  claim rules.costs_add_up(shape.site.problem, shape.site.quotes, tree)
    and rules.cables_are_cheapest_adequate(shape.site.problem, tree)

  costs = range_list(0, shape.size())
    .map(node => link_cost(shape.site, shape.at(node).charge, shape.load(node)))
  prove costs == tree.uplinks.map(slot => Int(slot?.cost else 0))
}

proof fn tree_keeps_every_rule(shape: Shape, tree: Tree) {
  spec problem = shape.site.problem

  require is_read_off(shape, tree),
    shape.is_settled(),
    shape.is_within_capacity(),
    growth.has_no_room_left(shape)
  require tree.cost == shape.cost(),
    tree.unattached == range_list(0, shape.size()).filter(node => not shape.is_attached(node))

  claim rules.keeps_every_rule(problem, shape.site.quotes, shape.site.clashes, tree)
  claim every node in 0..shape.size() {
    rules.is_connected(problem, tree, node) == shape.is_attached(node)
  }

  tree_hangs_from_hub(shape, tree)
  tree_keeps_limits(shape, tree)
  tree_has_true_costs(shape, tree)
  tree_avoids_clashes(shape, tree)
  prove every at, link in problem.links {
    if rules.could_attach(problem, tree, link.a, link.b)
        or rules.could_attach(problem, tree, link.b, link.a) {
      rules.is_ruled_out(shape.site.clashes, tree, at)
    }
  } by {
    clear_in_tree(shape, tree, at)
    stuck_node_cannot_attach(shape, tree, link.b, link.a, at)
  }
}
