// What it does to turn a loose piece around and hang it, and why each edit can be undone.

part of shape

// Whether a node has the same link to the same parent in both shapes, or is a root in both.
pub spec fn same_uplink(a: Shape, b: Shape, node: Int) -> Bool {
  a.parent(node) == b.parent(node)
    and a.at(node).link == b.at(node).link
    and a.at(node).charge == b.at(node).charge
}

// Whether the first shape's link from this node is in the second too, in either direction.
spec fn keeps_link(a: Shape, b: Shape, node: Int) -> Bool {
  spot = a.at(node)
  reversed = b.at(spot.parent)
  a.is_root(node)
    or same_uplink(a, b, node)
    or (reversed.parent == node and reversed.link == spot.link and reversed.charge == spot.charge)
}

spec fn keeps_links(a: Shape, b: Shape) -> Bool {
  every node in 0..a.size() { keeps_link(a, b, node) }
}

spec fn keeps_roots(a: Shape, b: Shape) -> Bool {
  every node in 0..a.size() {
    if a.is_root(node) { b.is_root(node) }
  }
}

// The links and the roots decide which way each link points.
proof fn same_links_same_spot(a: Shape, b: Shape, node: Int) {
  require identical(a.site, b.site), keeps_links(a, b), keeps_roots(a, b)
  claim a.at(node) == b.at(node)
  decreases a.level(node)

  if not a.is_root(node) { same_links_same_spot(a, b, a.parent(node)) }
}

proof fn same_links_same_shape(a: Shape, b: Shape) {
  require identical(a.site, b.site), keeps_links(a, b), keeps_roots(a, b)
  claim identical(a, b)

  prove every node in 0..a.size() { a.spots[node] == b.spots[node] } by {
    same_links_same_spot(a, b, node)
  }
}

pub proof fn link_undoes_cut(shape: Shape, node: Int) {
  require not shape.is_root(node)

  spec spot = shape.at(node)
  claim shape.cut(node).can_link(node, spot.parent, spot.link, spot.charge)
  claim identical(shape.cut(node).link(node, spot.parent, spot.link, spot.charge), shape)

  prove shape.cut(node).can_link(node, spot.parent, spot.link, spot.charge)
  same_links_same_shape(shape, shape.cut(node).link(node, spot.parent, spot.link, spot.charge))
}

pub proof fn cut_undoes_link(shape: Shape, node: Int, parent: Int, link: Int, charge: Charge) {
  require shape.can_link(node, parent, link, charge)
  claim identical(shape.link(node, parent, link, charge).cut(node), shape)

  same_links_same_shape(shape, shape.link(node, parent, link, charge).cut(node))
}

// A flip changes nothing but the two nodes at the ends of the link, and the levels of their piece.
proof fn node_after_flip(shape: Shape, node: Int, other: Int) {
  spec top = shape.parent(node)
  spec after = shape.flipped(node)

  require shape.is_loose(top), shape.has(other)

  claim after.is_root(node) and after.at(top) == Spot { ..shape.at(node), parent: node }
  claim other == node or other == top or same_uplink(shape, after, other)
  claim after.free_sockets(other) == shape.free_sockets(other)
  claim after.root(other) == if shape.root(other) == top { node } else { shape.root(other) }
  claim after.level(other)
    == shape.level(other)
      + if shape.is_under(other, node) { -1 } else { Int(shape.root(other) == top) }

  (spot, apart) = (shape.at(node), shape.cut(node))
  prove shape.root(node) == top and shape.level(node) == 1
  a_flip_has_room(shape, node)
  root_after_cut(shape, node, other)
  root_after_link(apart, top, node, spot.link, spot.charge, other)
  children_after_cut(shape, node, other)
  children_after_link(apart, top, node, spot.link, spot.charge, other)
  prove after.child_count(other)
    == shape.child_count(other) - Int(other == top) + Int(other == node)
  prove apart.is_under(other, top) == (apart.root(other) == top)
  prove apart.level(node) == 0
    and apart.level(other) == shape.level(other) - Int(shape.is_under(other, node))
  prove after.level(other) == apart.level(other) + Int(apart.is_under(other, top))
}

proof fn load_after_flip(shape: Shape, node: Int, other: Int) {
  spec top = shape.parent(node)

  require shape.is_loose(top)

  claim shape.flipped(node).load(other)
    == if other == node {
      shape.load(top)
    } else if other == top {
      shape.load(top) - shape.load(node)
    } else {
      shape.load(other)
    }

  (spot, apart) = (shape.at(node), shape.cut(node))
  a_flip_has_room(shape, node)
  load_after_cut(shape, node, other)
  load_after_cut(shape, node, top)
  load_after_link(apart, top, node, spot.link, spot.charge, other)
  prove shape.is_under(top, other) == (other == top)
  prove apart.is_root(node) and apart.is_under(node, other) == (other == node)
}

proof fn under_after_flip(shape: Shape, node: Int, other: Int, above: Int) {
  spec top = shape.parent(node)

  require shape.is_loose(top), above != node, above != top

  claim shape.flipped(node).is_under(other, above) == shape.is_under(other, above)

  a_flip_has_room(shape, node)
  prove not shape.is_under(node, above)
}

pub proof fn a_flip_has_room(shape: Shape, node: Int) {
  spec spot = shape.at(node)
  spec apart = shape.cut(node)

  require shape.is_loose(spot.parent)

  claim apart.can_link(spot.parent, node, spot.link, spot.charge)
  claim identical(shape.flipped(node), apart.link(spot.parent, node, spot.link, spot.charge))
  claim if shape.is_within_capacity() { apart.has_room(node, apart.load(spot.parent)) }

  prove if shape.is_within_capacity() { shape.load(spot.parent) <= shape.site.capacity }
}

proof fn totals_after_flip(shape: Shape, node: Int) {
  spec top = shape.parent(node)
  spec after = shape.flipped(node)

  require shape.is_loose(top)

  claim after.cost()
    == shape.cost() + shape.recabling_cost(node, shape.load(top) - shape.load(node))
  claim if shape.is_within_capacity() { after.is_within_capacity() }

  (spot, apart) = (shape.at(node), shape.cut(node))
  a_flip_has_room(shape, node)
  link_undoes_cut(shape, node)
  cost_after_link(apart, node, top, spot.link, spot.charge)
  cost_after_link(apart, top, node, spot.link, spot.charge)
  if shape.is_within_capacity() {
    cut_is_within_capacity(shape, node)
    link_is_within_capacity(apart, top, node, spot.link, spot.charge)
  }
}

// Turning a piece leaves alone whatever isn't on the way from the new top to the old one.
pub proof fn uplink_after_turn(shape: Shape, node: Int, other: Int) {
  spec after = shape.turned(node)

  require shape.is_loose(shape.root(node)), shape.has(other)

  claim after.is_loose(node) and after.load(node) == shape.load(shape.root(node))
  claim shape.is_under(node, other)
    or (same_uplink(shape, after, other) and after.load(other) == shape.load(other))

  decreases shape.level(node)

  if shape.is_root(node) { return }
  before = shape.turned(shape.parent(node))
  uplink_after_turn(shape, shape.parent(node), node)
  uplink_after_turn(shape, shape.parent(node), other)
  node_after_flip(before, node, other)
  load_after_flip(before, node, node)
  load_after_flip(before, node, other)
}

// A turn to a node is a turn to its parent, and then one flip.
pub proof fn last_step_of_turn(shape: Shape, node: Int) {
  spec before = shape.turned(shape.parent(node))

  require shape.is_loose(shape.root(node)), not shape.is_root(node)

  claim identical(shape.turned(node), before.flipped(node))
  claim shape.root(shape.parent(node)) == shape.root(node) and shape.has(node)
  claim same_uplink(shape, before, node) and before.is_loose(shape.parent(node))
  claim before.load(node) == shape.load(node)
    and before.load(shape.parent(node)) == shape.load(shape.root(node))

  uplink_after_turn(shape, shape.parent(node), node)
}

proof fn under_after_turn(shape: Shape, node: Int, other: Int, above: Int) {
  require shape.is_loose(shape.root(node)), not shape.is_under(node, above)
  claim shape.turned(node).is_under(other, above) == shape.is_under(other, above)
  decreases shape.level(node)

  if shape.is_root(node) { return }

  last_step_of_turn(shape, node)
  under_after_turn(shape, shape.parent(node), other, above)
  under_after_flip(shape.turned(shape.parent(node)), node, other, above)
}

pub proof fn node_after_turn(shape: Shape, node: Int, other: Int) {
  spec after = shape.turned(node)
  spec is_in_piece = shape.root(other) == shape.root(node)

  require shape.is_loose(shape.root(node)), shape.has(other)

  claim after.free_sockets(other) == shape.free_sockets(other)
  claim after.root(other) == if is_in_piece { node } else { shape.root(other) }
  claim after.level(other)
    == if is_in_piece { shape.distance(node, other) } else { shape.level(other) }

  decreases shape.level(node)

  if shape.is_root(node) {
    unfold shape.turned(node)
    return
  }

  parent = shape.parent(node)
  last_step_of_turn(shape, node)
  node_after_turn(shape, parent, other)
  under_after_turn(shape, parent, other, node)
  node_after_flip(shape.turned(parent), node, other)
  prove shape.is_under(node, parent)
  prove if shape.is_under(other, node) {
    shape.distance(parent, other) == shape.distance(node, other) + 1
  }
}

pub proof fn totals_after_turn(shape: Shape, node: Int) {
  require shape.is_loose(shape.root(node))
  claim shape.turned(node).cost() == shape.cost() + shape.turning_cost(node)
  claim if shape.is_within_capacity() { shape.turned(node).is_within_capacity() }
  decreases shape.level(node)

  if shape.is_root(node) { return }

  last_step_of_turn(shape, node)
  totals_after_turn(shape, shape.parent(node))
  totals_after_flip(shape.turned(shape.parent(node)), node)
}

proof fn a_turn_keeps_link(first: Shape, shape: Shape, node: Int, other: Int) {
  require identical(first.site, shape.site),
    keeps_link(first, shape, other),
    shape.is_loose(shape.root(node))
  claim keeps_link(first, shape.turned(node), other)
  decreases shape.level(node)

  if first.is_root(other) { return }
  if shape.is_root(node) { return }

  before = shape.turned(shape.parent(node))
  last_step_of_turn(shape, node)
  a_turn_keeps_link(first, shape, shape.parent(node), other)
  node_after_flip(before, node, other)
  node_after_flip(before, node, first.parent(other))
}

pub proof fn turning_back_undoes_a_turn(shape: Shape, node: Int) {
  spec top = shape.root(node)

  require shape.is_loose(top)

  claim shape.turned(node).root(top) == node and shape.turned(node).is_loose(node)
  claim identical(shape.turned(node).turned(top), shape)

  turned = shape.turned(node)
  uplink_after_turn(shape, node, top)
  node_after_turn(shape, node, top)
  prove every other in 0..shape.size() { keeps_link(shape, turned.turned(top), other) } by {
    a_turn_keeps_link(shape, shape, node, other)
  }

  prove every other in 0..shape.size() {
    if shape.is_root(other) { turned.turned(top).root(other) == other }
  } by {
    node_after_turn(shape, node, other)
    node_after_turn(turned, top, other)
  }

  same_links_same_shape(shape, turned.turned(top))
}

proof fn upstream_after_turn(shape: Shape, node: Int, other: Int, extra: Int) {
  require shape.is_loose(shape.root(node)), shape.has(other), shape.root(other) != shape.root(node)
  claim shape.turned(node).upstream_cost(other, extra) == shape.upstream_cost(other, extra)
  decreases shape.level(other)

  uplink_after_turn(shape, node, other)
  if not shape.is_root(other) { upstream_after_turn(shape, node, shape.parent(other), extra) }
}

pub proof fn last_step_of_hanging(shape: Shape, node: Int, parent: Int, link: Int, charge: Charge) {
  spec turned = shape.turned(node)
  spec load = shape.load(shape.root(node))

  require shape.can_hang(node, parent, link, charge)

  claim shape.is_loose(shape.root(node)) and turned.can_link(node, parent, link, charge)
  claim identical(shape.hung(node, parent, link, charge), turned.link(node, parent, link, charge))
  claim turned.load(node) == load
  claim if shape.has_room(parent, load) { turned.has_room(parent, load) }

  uplink_after_turn(shape, node, parent)
  node_after_turn(shape, node, parent)
  prove every above in 0..shape.size() {
    if turned.is_under(parent, above) {
      shape.is_under(parent, above) and turned.load(above) == shape.load(above)
    }
  } by {
    uplink_after_turn(shape, node, above)
    under_after_turn(shape, node, parent, above)
  }
}

pub proof fn totals_after_hanging(shape: Shape, node: Int, parent: Int, link: Int, charge: Charge) {
  spec load = shape.load(shape.root(node))
  spec after = shape.hung(node, parent, link, charge)

  require shape.can_hang(node, parent, link, charge)

  claim after.cost()
    == shape.cost()
      + shape.turning_cost(node)
      + link_cost(shape.site, charge, load)
      + shape.upstream_cost(parent, load)
  claim if shape.is_within_capacity() and shape.has_room(parent, load) {
    after.is_within_capacity()
  }

  last_step_of_hanging(shape, node, parent, link, charge)
  totals_after_turn(shape, node)
  upstream_after_turn(shape, node, parent, load)
  cost_after_link(shape.turned(node), node, parent, link, charge)
  if shape.is_within_capacity() {
    link_is_within_capacity(shape.turned(node), node, parent, link, charge)
  }
}

pub proof fn node_after_hanging(
  shape: Shape,
  node: Int,
  parent: Int,
  link: Int,
  charge: Charge,
  other: Int,
) {
  spec after = shape.hung(node, parent, link, charge)
  spec is_in_piece = shape.root(other) == shape.root(node)
  claim if shape.can_hang(node, parent, link, charge) and shape.has(other) {
    after.free_sockets(other) == shape.free_sockets(other) - Int(other == node or other == parent)
      and after.root(other) == shape.root(if is_in_piece { parent } else { other })
      and if is_in_piece {
        after.level(other) == shape.level(parent) + 1 + shape.distance(node, other)
      } else {
        after.at(other) == shape.at(other)
      }
  }

  if not (shape.can_hang(node, parent, link, charge) and shape.has(other)) { return }
  turned = shape.turned(node)
  last_step_of_hanging(shape, node, parent, link, charge)
  node_after_turn(shape, node, other)
  node_after_turn(shape, node, parent)
  uplink_after_turn(shape, node, other)
  prove turned.is_under(other, node) == is_in_piece
  root_after_link(turned, node, parent, link, charge, other)
  children_after_link(turned, node, parent, link, charge, other)
  prove after.free_sockets(other)
    == turned.free_sockets(other) - Int(other == node or other == parent)
}

// A cut changes nothing about another piece.
pub proof fn piece_after_cut(shape: Shape, cut: Int, node: Int, other: Int) {
  require not shape.is_root(cut), shape.has(node), shape.root(node) != shape.root(cut)
  claim shape.cut(cut).turning_cost(node) == shape.turning_cost(node)
  claim if shape.root(other) == shape.root(node) {
    shape.cut(cut).distance(node, other) == shape.distance(node, other)
  }

  decreases shape.level(node)

  if not shape.is_root(node) { piece_after_cut(shape, cut, shape.parent(node), other) }
}

pub proof fn turning_cost_fits(shape: Shape, node: Int) {
  require shape.is_loose(shape.root(node))
  claim -Int.max_value() <= shape.turning_cost(node) <= Int.max_value() - dearest(shape.site)

  totals_after_turn(shape, node)
  uplink_after_turn(shape, node, node)
  cost_fits(shape, node, 0)
  cost_fits(shape.turned(node), node, 0)
  has_money_for_a_link(shape.turned(node), node)
}
