// Why laying the links that are quoted at 0 attaches every node, if they're a tree that could be
// built. What's been laid is always a part of that tree, so there's room for the rest.

part of laid

// Whether each link of the shape is in the tree, the same way up.
spec fn is_part_of(shape: Shape, tree: Tree) -> Bool {
  shape.is_tidy()
    and rules.could_be_built(shape.site.problem, shape.site.quotes, tree)
    and every node in 0..shape.size() { has_uplink_of(shape, tree, node) }
}

spec fn has_uplink_of(shape: Shape, tree: Tree, node: Int) -> Bool {
  shape.is_root(node)
    or (rules.uplink_of(tree, node) is some(uplink)
      and uplink.parent == shape.parent(node)
      and uplink.link == shape.at(node).link
      and uplink.depth == shape.level(node))
}

spec fn is_laid_on(shape: Shape, tree: Tree) -> Bool {
  rules.is_laid(shape.site.problem, shape.site.quotes, shape.site.clashes, tree)
}

proof fn free_link_is_laid(shape: Shape, tree: Tree, node: Int) {
  require shape.is_tidy(), is_free(shape), is_laid_on(shape, tree), shape.has(node)
  claim has_uplink_of(shape, tree, node)
  decreases shape.level(node)

  if shape.is_root(node) { return }
  (parent, link) = (shape.parent(node), shape.at(node).link)
  free_link_is_laid(shape, tree, parent)

  // One of the link's ends hangs by it in the tree, and the parent already hangs by another.
  prove rules.uplink_of(tree, node)?.link == link or rules.uplink_of(tree, parent)?.link == link
  prove shape.root(node) != node and shape.is_attached(node) and shape.is_attached(parent)
  prove rules.uplink_of(tree, parent)?.link != link
}

proof fn under_is_behind(shape: Shape, tree: Tree, source: Int, node: Int) {
  require is_part_of(shape, tree), shape.has(source), not shape.is_root(node)
  claim if shape.is_under(source, node) { rules.is_behind(tree, source, node) }
  decreases shape.level(source)

  if not shape.is_root(source) { under_is_behind(shape, tree, shape.parent(source), node) }
}

proof fn part_carries_less(shape: Shape, tree: Tree, node: Int, count: Int) {
  require is_part_of(shape, tree), not shape.is_root(node), 0 <= count <= shape.size()
  claim range_list(0, count).sum(source => shape.load_from(source, node))
    <= rules.load_behind(shape.site.problem, tree, node, count)
  decreases count

  if count == 0 { return }
  part_carries_less(shape, tree, node, count - 1)
  under_is_behind(shape, tree, count - 1, node)
}

proof fn part_has_fewer_children(shape: Shape, tree: Tree, node: Int, count: Int) {
  require is_part_of(shape, tree), shape.has(node), 0 <= count <= shape.size()
  claim range_list(0, count).count(child => shape.parent(child) == node)
    <= rules.child_count(tree.uplinks[..count], node)
  decreases count

  if count == 0 { return }
  part_has_fewer_children(shape, tree, node, count - 1)
}

proof fn part_keeps_limits(shape: Shape, tree: Tree, node: Int) {
  spec site = shape.site

  require is_part_of(shape, tree), shape.has(node)

  claim shape.free_sockets(node) >= 0
  claim if not shape.is_root(node) {
    shape.level(node) <= site.deepest and shape.load(node) <= site.capacity
  }

  unfold stands_for(
    site.problem, site.quotes, site.loads, site.sockets, site.capacity, site.deepest,
  )
  part_has_fewer_children(shape, tree, node, shape.size())
  prove shape.child_count(node) <= rules.child_count(tree.uplinks, node)
  prove has_uplink_of(shape, tree, node)
  if not shape.is_root(node) { part_carries_less(shape, tree, node, shape.size()) }
}

proof fn next_link_is_a_part(shape: Shape, tree: Tree, node: Int, up: Neighbor) {
  require is_part_of(shape, tree), shape.can_link(node, up.node, up.link, up.charge)
  require shape.is_attached(up.node)
  require rules.uplink_of(tree, node) is some(uplink)
    and uplink.parent == up.node
    and uplink.link == up.link

  claim is_part_of(shape.link(node, up.node, up.link, up.charge), tree)

  after = shape.link(node, up.node, up.link, up.charge)
  shapes.loose_node_is_alone(shape, node)
  prove has_uplink_of(shape, tree, up.node)
  prove after.is_tidy()
  prove every other in 0..shape.size() { has_uplink_of(after, tree, other) } by {
    prove has_uplink_of(shape, tree, other)
    prove other == node or not shape.is_under(other, node)
  }
}

proof fn next_link_has_a_place(shape: Shape, tree: Tree, node: Int, up: Neighbor) {
  spec after = shape.link(node, up.node, up.link, up.charge)

  require is_part_of(shape, tree), is_part_of(after, tree), rules.avoids(shape.site.clashes, tree)
  require shape.can_link(node, up.node, up.link, up.charge), shape.is_attached(up.node)

  claim places.has_place_alone(shape, node, up)

  prove has_uplink_of(after, tree, node) and rules.is_built(tree, up.link)
  prove every other in 0..shape.size() { not shape.rules_out(other, up.link) } by {
    prove has_uplink_of(shape, tree, other)
    prove shape.is_root(other) or rules.is_built(tree, shape.at(other).link)
  }

  part_keeps_limits(after, tree, node)
  part_keeps_limits(after, tree, up.node)
  prove every above in 0..shape.size() {
    if shape.is_under(up.node, above) and above != shape.site.hub {
      shape.load(above) + shape.load(node) <= shape.site.capacity
    }
  } by {
    part_keeps_limits(after, tree, above)
  }
}

proof fn laid_node_is_attached(shape: Shape, tree: Tree, node: Int) {
  require is_part_of(shape, tree), is_laid_on(shape, tree), shape.has(node)
  require every parent in 0..shape.size() { leads_no_further(shape, parent) }
  claim shape.is_attached(node)
  decreases rules.depth_of(tree, node)

  uplink = rules.uplink_of(tree, node) else return
  laid_node_is_attached(shape, tree, uplink.parent)
  if shape.is_attached(node) { return }

  down = shape.site.neighbors[uplink.parent].first_where(
    down => down.node == node and down.link == uplink.link
  ) else return
  up = Neighbor { ..down, node: uplink.parent }
  next_link_is_a_part(shape, tree, node, up)
  next_link_has_a_place(shape, tree, node, up)
  prove rules.is_built(tree, up.link)
  prove leads_on(shape, uplink.parent, down)
  unfold leads_no_further(shape, uplink.parent)
}

proof fn laid_tree_is_attached(shape: Shape, tree: Tree) {
  require shape.is_tidy(), is_free(shape), is_laid_on(shape, tree)
  require every parent in 0..shape.size() { leads_no_further(shape, parent) }
  claim every node in 0..shape.size() { shape.is_attached(node) }

  prove every node in 0..shape.size() { has_uplink_of(shape, tree, node) } by {
    free_link_is_laid(shape, tree, node)
  }

  prove every node in 0..shape.size() { shape.is_attached(node) } by {
    laid_node_is_attached(shape, tree, node)
  }
}

proof fn free_shape_costs_nothing(shape: Shape) {
  require is_free(shape)
  claim shape.cost() == 0 and exchange.has_none_left(shape)

  prove every node in 0..shape.size() {
    link_cost(shape.site, shape.at(node).charge, shape.load(node)) == 0
  }

  prove every other: Shape { other.cost() >= 0 }
}
