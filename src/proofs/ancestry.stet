// Which nodes are under which, and how a cut or a new link changes that.

part of shape

pub proof fn under_is_transitive(shape: Shape, a: Int, b: Int, c: Int) {
  about shape.is_under(a, b), shape.is_under(b, c)
  claim if shape.is_under(a, b) and shape.is_under(b, c) { shape.is_under(a, c) }

  decreases shape.level(a)

  if not shape.is_root(a) { under_is_transitive(shape, shape.parent(a), b, c) }
}

pub proof fn parent_is_above(shape: Shape, node: Int, above: Int) {
  require shape.is_under(node, above), not shape.is_root(above)
  claim shape.is_under(node, shape.parent(above))
}

pub proof fn one_way_up(shape: Shape, a: Int, b: Int, c: Int) {
  about shape.is_under(a, b), shape.is_under(a, c)
  claim if shape.is_under(a, b) and shape.is_under(a, c) {
    shape.is_under(b, c) or shape.is_under(c, b)
  }

  decreases shape.level(a)

  if not shape.is_root(a) { one_way_up(shape, shape.parent(a), b, c) }
}

pub proof fn shares_its_root(shape: Shape, node: Int, above: Int) {
  about shape.is_under(node, above)
  claim if shape.is_under(node, above) { shape.root(node) == shape.root(above) }

  decreases shape.level(node)

  if not shape.is_root(node) { shares_its_root(shape, shape.parent(node), above) }
}

pub proof fn under_after_cut(shape: Shape, node: Int, a: Int, b: Int) {
  about shape.cut(node).is_under(a, b)
  claim shape.cut(node).is_under(a, b)
    == (shape.is_under(a, b) and shape.is_under(a, node) == shape.is_under(b, node))

  decreases shape.level(a)

  if not shape.is_root(a) { under_after_cut(shape, node, shape.parent(a), b) }
}

pub proof fn root_after_cut(shape: Shape, node: Int, other: Int) {
  about shape.cut(node).root(other)
  claim shape.cut(node).root(other)
    == if shape.is_under(other, node) { node } else { shape.root(other) }

  decreases shape.level(other)

  if not shape.is_root(other) { root_after_cut(shape, node, shape.parent(other)) }
}

pub proof fn under_after_link(
  shape: Shape,
  node: Int,
  parent: Int,
  link: Int,
  charge: Charge,
  a: Int,
  b: Int,
) {
  about shape.link(node, parent, link, charge).is_under(a, b)
  claim if shape.can_link(node, parent, link, charge) {
    shape.link(node, parent, link, charge).is_under(a, b)
      == (shape.is_under(a, b) or (shape.is_under(a, node) and shape.is_under(parent, b)))
  }

  decreases shape.link(node, parent, link, charge).level(a)

  after = shape.link(node, parent, link, charge)
  if not after.is_root(a) {
    under_after_link(shape, node, parent, link, charge, after.parent(a), b)
  }
}

pub proof fn root_after_link(
  shape: Shape,
  node: Int,
  parent: Int,
  link: Int,
  charge: Charge,
  other: Int,
) {
  about shape.link(node, parent, link, charge).root(other)
  claim if shape.can_link(node, parent, link, charge) {
    shape.link(node, parent, link, charge).root(other)
      == shape.root(if shape.root(other) == node { parent } else { other })
  }

  decreases shape.link(node, parent, link, charge).level(other)

  after = shape.link(node, parent, link, charge)
  if not after.is_root(other) {
    root_after_link(shape, node, parent, link, charge, after.parent(other))
  }
}

// The nodes on a way up are all different, so there aren't more of them than there are nodes.
pub proof fn level_is_small(shape: Shape, node: Int) {
  require shape.has(node)
  claim shape.level(node)
    < range_list(0, shape.size()).count(above => shape.is_under(node, above))
    <= shape.size()
  decreases shape.level(node)

  prove shape.is_under(node, range_list(0, shape.size())[node])

  if shape.is_root(node) { return }
  parent = shape.parent(node)
  level_is_small(shape, parent)
  count_differs_at(
    range_list(0, shape.size()),
    node,
    above => shape.is_under(node, above),
    above => shape.is_under(parent, above),
  )
}
