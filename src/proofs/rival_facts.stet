// Why no rival that exchanges an end node is cheaper. Any such rival is read off a shape that
// exchange.stet has tried.

part of readout

proof fn depth_is_level(shape: Shape, tree: Tree, node: Int) {
  require has_parents_of(shape, tree), rules.hangs_from_hub(shape.site.problem, tree)
  require shape.has(node)
  claim rules.depth_of(tree, node) == shape.level(node)
  claim shape.is_root(node) or shape.is_attached(node)
  decreases shape.level(node)

  if not shape.is_root(node) { depth_is_level(shape, tree, shape.parent(node)) }
}

// A tree's links decide everything else about it.
proof fn rival_is_read_off(shape: Shape, rival: Tree) {
  spec problem = shape.site.problem

  require has_parents_of(shape, rival), rules.could_be_built(problem, shape.site.quotes, rival)

  claim is_read_off(shape, rival) and rival.cost == shape.cost()

  prove every node in 0..shape.size() {
    rules.depth_of(rival, node) == shape.level(node)
      and (shape.is_root(node) or shape.is_attached(node))
  } by {
    depth_is_level(shape, rival, node)
  }

  prove every node, slot in rival.uplinks { is_uplink_of(shape, node, slot) } by {
    if not shape.is_root(node) { load_in_tree(shape, rival, node, shape.size()) }
  }

  costs = range_list(0, shape.size())
    .map(node => link_cost(shape.site, shape.at(node).charge, shape.load(node)))
  prove costs == rival.uplinks.map(slot => Int(slot?.cost else 0))
}

proof fn rival_keeps_limits(shape: Shape, rival: Tree, node: Int) {
  spec site = shape.site

  require is_read_off(shape, rival),
    rules.could_be_built(site.problem, site.quotes, rival),
    shape.has(node)

  claim shape.free_sockets(node) >= 0
  claim if not shape.is_root(node) {
    shape.level(node) <= site.deepest and shape.load(node) <= site.capacity
  }

  node_in_tree(shape, rival, node)
}

// If a tree with one more link has no clash, that link was clear.
proof fn added_link_was_clear(shape: Shape, rival: Tree, node: Int, up: Neighbor) {
  spec after = shape.link(node, up.node, up.link, up.charge)

  require shape.can_link(node, up.node, up.link, up.charge)
  require has_parents_of(after, rival), rules.avoids(shape.site.clashes, rival)

  claim shape.is_clear(up.link)

  prove rules.uplink_of(rival, node)?.link == up.link and rules.is_built(rival, up.link)
  prove after.is_clear(up.link)
}

// If a tree with one more node keeps the limits, that node had a place.
proof fn added_node_had_a_place(shape: Shape, rival: Tree, node: Int, up: Neighbor) {
  spec after = shape.link(node, up.node, up.link, up.charge)

  require shape.is_tidy(), shape.is_within_capacity()
  require shape.can_link(node, up.node, up.link, up.charge), shape.is_attached(up.node)
  require shape.is_clear(up.link)
  require is_read_off(after, rival),
    rules.could_be_built(shape.site.problem, shape.site.quotes, rival)

  claim places.has_place_alone(shape, node, up)

  rival_keeps_limits(after, rival, node)
  rival_keeps_limits(after, rival, up.node)
  prove every above in 0..shape.size() {
    if shape.is_under(up.node, above) and above != shape.site.hub {
      shape.load(above) + shape.load(node) <= shape.site.capacity
    }
  } by {
    rival_keeps_limits(after, rival, above)
  }
}

// The link by which a rival adds its node is one of that node's neighbors.
proof fn link_is_listed(site: Site, node: Int, parent: Int, link: Int) {
  require 0 <= link < site.problem.links.size, rules.joins(site.problem.links[link], node, parent)
  claim has_link(site.neighbors, node, parent, link)
}

proof fn rival_has_parents(
  shape: Shape,
  tree: Tree,
  rival: Tree,
  dropped: Int,
  added: Int,
  up: Neighbor,
) {
  spec apart = shape.cut(dropped)

  require is_read_off(shape, tree), rules.is_exchange(tree, rival, dropped, added)
  require rules.hangs_from_hub(shape.site.problem, rival)
  require apart.can_link(added, up.node, up.link, up.charge)
  require rules.uplink_of(rival, added) is some(uplink)
    and uplink.parent == up.node
    and uplink.link == up.link

  claim has_parents_of(apart.link(added, up.node, up.link, up.charge), rival)
}

proof fn rival_costs_no_less(shape: Shape, tree: Tree, rival: Tree, dropped: Int, added: Int) {
  require is_read_off(shape, tree), tree.cost == shape.cost()
  require shape.is_settled(), shape.is_within_capacity(), exchange.has_none_left(shape)
  require rules.could_be_built(shape.site.problem, shape.site.quotes, rival),
    rules.avoids(shape.site.clashes, rival)
  require rules.is_exchange(tree, rival, dropped, added)
  claim tree.cost <= rival.cost

  node_in_tree(shape, tree, dropped)
  prove shape.is_end(dropped)
  shapes.dropping_an_end(shape, dropped)
  shapes.cut_is_within_capacity(shape, dropped)
  apart = shape.cut(dropped)

  uplink = rules.uplink_of(rival, added) else return
  prove rules.hangs_from_hub(shape.site.problem, rival)
  prove shape.has(added) and added != uplink.parent and added != shape.site.hub
  link_is_listed(shape.site, added, uplink.parent, uplink.link)
  up = shape.site.neighbors[added].first_where(
    up => up.node == uplink.parent and up.link == uplink.link
  ) else return
  prove shape.is_root(added) and apart.is_loose(added)
  prove up.node != dropped and shape.is_attached(up.node)
  prove apart.is_attached(up.node) and apart.can_link(added, up.node, up.link, up.charge)

  // The rival is the shape with this one link added, which the search tried and found no cheaper.
  after = apart.link(added, up.node, up.link, up.charge)
  rival_has_parents(shape, tree, rival, dropped, added, up)
  rival_is_read_off(after, rival)
  added_link_was_clear(apart, rival, added, up)
  added_node_had_a_place(apart, rival, added, up)
  unfold apart.turned(added)
  unfold apart.hung(added, up.node, up.link, up.charge)
  prove identical(after, apart.hung(added, up.node, up.link, up.charge))
  unfold exchange.is_worth_its_place(shape, dropped)
}

proof fn tree_has_no_cheaper_exchange(shape: Shape, tree: Tree) {
  spec problem = shape.site.problem

  require is_read_off(shape, tree), tree.cost == shape.cost()
  require shape.is_settled(), shape.is_within_capacity(), exchange.has_none_left(shape)

  claim rules.no_exchange_is_cheaper(problem, shape.site.quotes, shape.site.clashes, tree)

  prove every rival: Tree, dropped: Int, added: Int {
    if rules.could_be_built(problem, shape.site.quotes, rival)
        and rules.avoids(shape.site.clashes, rival)
        and rules.is_exchange(tree, rival, dropped, added) {
      tree.cost <= rival.cost
    }
  } by {
    rival_costs_no_less(shape, tree, rival, dropped, added)
  }
}
