// How a cut or a new link changes loads, sockets and the cost, and why none of those overflows.

part of shape

pub proof fn load_grows_upward(shape: Shape, node: Int, above: Int) {
  about shape.is_under(node, above), shape.load(node), shape.load(above)
  claim if shape.is_under(node, above) { shape.load(node) <= shape.load(above) }

  if shape.is_under(node, above) {
    prove every source in 0..shape.size() {
      shape.load_from(source, node) <= shape.load_from(source, above)
    } by {
      under_is_transitive(shape, source, node, above)
    }

    sum_le(
      range_list(0, shape.size()),
      source => shape.load_from(source, node),
      source => shape.load_from(source, above),
    )
  }
}

pub proof fn load_fits(shape: Shape, node: Int) {
  claim shape.load(node) <= Int.max_value()

  separate_loads_fit(shape, node, if node == -1 { -2 } else { -1 })
}

pub proof fn separate_loads_fit(shape: Shape, a: Int, b: Int) {
  require not shape.is_under(a, b), not shape.is_under(b, a)
  claim shape.load(a) + shape.load(b) <= Int.max_value()

  problem = shape.site.problem
  nodes = range_list(0, shape.size())
  prove rules.is_acceptable(problem, shape.site.quotes)
  prove nodes.sum(source => shape.load_from(source, a) + shape.load_from(source, b))
    <= rules.load_of_first(problem, shape.size())
}

pub proof fn load_when_alone(shape: Shape, node: Int) {
  require shape.has(node), node != shape.site.hub
  require every other in 0..shape.size() { other == node or not shape.is_under(other, node) }
  claim shape.load(node) == shape.site.loads[node]

  sum_differs_at(range_list(0, shape.size()), node, source => shape.load_from(source, node), _ => 0)
}

pub proof fn load_after_cut(shape: Shape, node: Int, other: Int) {
  about shape.cut(node).load(other)
  claim if not shape.is_root(node) {
    shape.cut(node).load(other)
      == shape.load(other)
        - if shape.is_under(shape.parent(node), other) { shape.load(node) } else { 0 }
  }

  if shape.is_root(node) { return }
  (after, nodes) = (shape.cut(node), range_list(0, shape.size()))
  prove every source in nodes {
    after.load_from(source, other)
      == shape.load_from(source, other)
        - if shape.is_under(shape.parent(node), other) { shape.load_from(source, node) } else { 0 }
  } by {
    under_after_cut(shape, node, source, other)
    under_is_transitive(shape, source, node, other)
    under_is_transitive(shape, source, other, node)
    one_way_up(shape, source, node, other)
  }

  if shape.is_under(shape.parent(node), other) {
    sum_same(
      nodes,
      source => shape.load_from(source, other),
      source => after.load_from(source, other) + shape.load_from(source, node),
    )
  } else {
    sum_same(
      nodes,
      source => shape.load_from(source, other),
      source => after.load_from(source, other),
    )
  }
}

pub proof fn load_after_link(
  shape: Shape,
  node: Int,
  parent: Int,
  link: Int,
  charge: Charge,
  other: Int,
) {
  about shape.link(node, parent, link, charge).load(other)
  claim if shape.can_link(node, parent, link, charge) {
    shape.link(node, parent, link, charge).load(other)
      == shape.load(other) + if shape.is_under(parent, other) { shape.load(node) } else { 0 }
  }

  if not shape.can_link(node, parent, link, charge) { return }
  (after, nodes) = (shape.link(node, parent, link, charge), range_list(0, shape.size()))
  prove every source in nodes {
    after.load_from(source, other)
      == shape.load_from(source, other)
        + if shape.is_under(parent, other) { shape.load_from(source, node) } else { 0 }
  } by {
    under_after_link(shape, node, parent, link, charge, source, other)
    shares_its_root(shape, source, node)
    shares_its_root(shape, source, other)
    shares_its_root(shape, parent, other)
  }

  if shape.is_under(parent, other) {
    sum_same(
      nodes,
      source => after.load_from(source, other),
      source => shape.load_from(source, other) + shape.load_from(source, node),
    )
  } else {
    sum_same(
      nodes,
      source => shape.load_from(source, other),
      source => after.load_from(source, other),
    )
  }
}

pub proof fn children_after_cut(shape: Shape, node: Int, other: Int) {
  about shape.cut(node).child_count(other)
  claim if shape.has(node) and shape.has(other) {
    shape.cut(node).child_count(other)
      == shape.child_count(other) - Int(shape.parent(node) == other)
  }

  if shape.has(node) and shape.has(other) {
    count_differs_at(
      range_list(0, shape.size()),
      node,
      child => shape.parent(child) == other,
      child => shape.cut(node).parent(child) == other,
    )
  }
}

pub proof fn children_after_link(
  shape: Shape,
  node: Int,
  parent: Int,
  link: Int,
  charge: Charge,
  other: Int,
) {
  about shape.link(node, parent, link, charge).child_count(other)
  claim if shape.can_link(node, parent, link, charge) and shape.has(other) {
    shape.link(node, parent, link, charge).child_count(other)
      == shape.child_count(other) + Int(parent == other)
  }

  after = shape.link(node, parent, link, charge)
  if shape.can_link(node, parent, link, charge) and shape.has(other) {
    count_differs_at(
      range_list(0, shape.size()),
      node,
      child => shape.parent(child) == other,
      child => after.parent(child) == other,
    )
  }
}

pub proof fn everything_above_is_within_capacity(shape: Shape, node: Int, above: Int) {
  require shape.is_within_capacity(), not shape.is_root(node)
  claim if shape.is_under(node, above) and above != shape.site.hub {
    shape.load(above) <= shape.site.capacity
  }

  decreases shape.level(node)

  if not shape.is_root(shape.parent(node)) {
    everything_above_is_within_capacity(shape, shape.parent(node), above)
  }
}

pub proof fn cut_is_within_capacity(shape: Shape, node: Int) {
  require shape.is_within_capacity(), not shape.is_root(node)
  claim shape.cut(node).is_within_capacity()
}

pub proof fn link_is_within_capacity(
  shape: Shape,
  node: Int,
  parent: Int,
  link: Int,
  charge: Charge,
) {
  require shape.is_within_capacity(), shape.can_link(node, parent, link, charge)
  claim shape.link(node, parent, link, charge).is_within_capacity()
    == shape.has_room(parent, shape.load(node))

  after = shape.link(node, parent, link, charge)
  if after.is_within_capacity() {
    prove every above in 0..shape.size() {
      if after.is_under(node, above) and above != shape.site.hub {
        after.load(above) <= shape.site.capacity
      }
    } by {
      everything_above_is_within_capacity(after, node, above)
    }
  }
}

// The most that one link can cost, in a problem that isn't refused as too costly.
pub spec fn dearest(site: Site) -> Int {
  opaque

  claim 0 <= result <= Int.max_value() and result * (site.loads.size - 1) <= Int.max_value()

  Int.max_value() / max(site.loads.size - 1, 1)
}

pub proof fn link_cost_is_small(site: Site, a: Int, b: Int, link: Int, charge: Charge, load: Int) {
  about offers(site.problem, site.quotes, a, b, link, charge), link_cost(site, charge, load)
  claim if offers(site.problem, site.quotes, a, b, link, charge) {
    0 <= link_cost(site, charge, load) <= dearest(site)
  }

  prove rules.is_acceptable(site.problem, site.quotes)
}

// A cost for each node's link, with none for the hub.
pub proof fn costs_fit(site: Site, costs: [Int]) {
  require costs.size == site.loads.size, costs[site.hub] == 0
  require every cost in costs { 0 <= cost <= dearest(site) }
  claim 0 <= costs.sum() <= Int.max_value()

  sum_bounds(costs.without(site.hub), cost => cost, 0, dearest(site))
}

// What each node's link would cost, with more load from this node.
spec fn Shape.costs_with(self, node: Int, extra: Int) -> [Int] {
  range_list(0, @size()).map(
    other => link_cost(
      @site,
      @at(other).charge,
      @load(other) + if @is_under(node, other) { extra } else { 0 },
    )
  )
}

proof fn upstream_is_the_difference(shape: Shape, node: Int, extra: Int) {
  claim shape.cost() + shape.upstream_cost(node, extra) == shape.costs_with(node, extra).sum()
  decreases shape.level(node)

  if shape.is_root(node) { return }
  upstream_is_the_difference(shape, shape.parent(node), extra)
  above = shape.costs_with(shape.parent(node), extra)
  prove shape.costs_with(node, extra) == above.with_item_at(
    node,
    link_cost(shape.site, shape.at(node).charge, shape.load(node) + extra),
  )
}

pub proof fn cost_fits(shape: Shape, node: Int, extra: Int) {
  claim 0 <= shape.cost() <= Int.max_value()
  claim 0 <= shape.cost() + shape.upstream_cost(node, extra) <= Int.max_value()

  upstream_is_the_difference(shape, node, extra)
  upstream_is_the_difference(shape, shape.site.hub, 0)
  costs_fit(shape.site, shape.costs_with(node, extra))
  costs_fit(shape.site, shape.costs_with(shape.site.hub, 0))
}

pub proof fn more_load_costs_no_less(shape: Shape, node: Int, extra: Int) {
  require shape.has(node), extra >= 0, shape.has_room(node, extra)
  claim shape.upstream_cost(node, extra) >= 0
  decreases shape.level(node)

  if shape.is_root(node) { return }
  (catalog, load) = (shape.site.problem.cables, shape.load(node))

  // There's a cable for both loads, and one that can carry the larger can carry the smaller.
  prove cables.choice_for(catalog, load) >= 0 and cables.choice_for(catalog, load + extra) >= 0
  prove cables.price_for(catalog, load) <= cables.price_for(catalog, load + extra)
  more_load_costs_no_less(shape, shape.parent(node), extra)
}

pub proof fn has_money_for_a_link(shape: Shape, top: Int) {
  require shape.is_loose(top)
  claim shape.cost() + dearest(shape.site) <= Int.max_value()

  costs_fit(shape.site, shape.costs_with(top, 0).with_item_at(top, dearest(shape.site)))
}

pub proof fn cost_after_link(shape: Shape, node: Int, parent: Int, link: Int, charge: Charge) {
  require shape.can_link(node, parent, link, charge)
  claim shape.link(node, parent, link, charge).cost()
    == shape.cost()
      + link_cost(shape.site, charge, shape.load(node))
      + shape.upstream_cost(parent, shape.load(node))

  after = shape.link(node, parent, link, charge)
  upstream_is_the_difference(shape, parent, shape.load(node))
  upstream_is_the_difference(after, shape.site.hub, 0)
  prove after.costs_with(shape.site.hub, 0)
    == shape.costs_with(parent, shape.load(node))
      .with_item_at(node, link_cost(shape.site, charge, shape.load(node)))
}

pub proof fn recabling_fits(shape: Shape, node: Int, load: Int) {
  claim 0 <= link_cost(shape.site, shape.at(node).charge, load) <= Int.max_value()
  claim 0 <= link_cost(shape.site, shape.at(node).charge, shape.load(node)) <= Int.max_value()
}

// The last node on a way up, other than the hub, carries the most.
pub proof fn room_is_decided_at_the_top(shape: Shape, node: Int, top: Int, extra: Int) {
  require shape.has(top), shape.is_under(node, top), top != shape.site.hub
  require shape.is_root(top) or shape.parent(top) == shape.site.hub
  claim shape.has_room(node, extra) == (shape.load(top) + extra <= shape.site.capacity)
}
