// Why a shape gets no clash from a cut, from a turn or from a link that's clear.

part of shape

pub proof fn cut_keeps_clear(shape: Shape, node: Int, link: Int) {
  require shape.is_clear(link)
  claim shape.cut(node).is_clear(link)
}

pub proof fn cut_makes_no_clash(shape: Shape, node: Int) {
  spec after = shape.cut(node)

  require shape.has_no_clash()

  claim after.has_no_clash()

  prove every other in 0..shape.size() {
    if not after.is_root(other) { after.is_clear(after.at(other).link) }
  } by {
    cut_keeps_clear(shape, node, shape.at(other).link)
  }
}

proof fn link_makes_no_clash(shape: Shape, node: Int, parent: Int, link: Int, charge: Charge) {
  spec after = shape.link(node, parent, link, charge)

  require shape.has_no_clash(), shape.is_clear(link), shape.can_link(node, parent, link, charge)

  claim after.has_no_clash()

  unfold shape.has_no_clash()
  unfold shape.is_clear(link)
  site = shape.site
  unfold knows_the_clashes(site.problem, site.clashes, site.links, site.clashing)
  prove not rules.is_clash(site.clashes, link, link)
  prove every other in 0..shape.size() {
    if not after.is_root(other) { after.is_clear(after.at(other).link) }
  } by {
    link_keeps_clear(shape, node, parent, link, charge, after.at(other).link)
  }
}

proof fn link_keeps_clear(
  shape: Shape,
  node: Int,
  parent: Int,
  link: Int,
  charge: Charge,
  other: Int,
) {
  require shape.can_link(node, parent, link, charge), shape.is_clear(other)
  require not rules.is_clash(shape.site.clashes, other, link)
  claim shape.link(node, parent, link, charge).is_clear(other)
}

// A turn leaves the same links in use.
proof fn turn_makes_no_clash(shape: Shape, node: Int, link: Int) {
  require shape.is_loose(shape.root(node)), shape.has_no_clash(), shape.is_clear(link)
  claim shape.turned(node).has_no_clash() and shape.turned(node).is_clear(link)
  decreases shape.level(node)

  if shape.is_root(node) { return }

  before = shape.turned(shape.parent(node))
  (spot, apart) = (before.at(node), before.cut(node))
  last_step_of_turn(shape, node)
  turn_makes_no_clash(shape, shape.parent(node), link)
  a_flip_has_room(before, node)
  prove before.is_clear(spot.link) by { unfold before.has_no_clash() }
  cut_keeps_clear(before, node, spot.link)
  link_makes_no_clash(apart, spot.parent, node, spot.link, spot.charge)
  link_keeps_clear(apart, spot.parent, node, spot.link, spot.charge, link)
}

pub proof fn hanging_makes_no_clash(
  shape: Shape,
  node: Int,
  parent: Int,
  link: Int,
  charge: Charge,
) {
  require shape.has_no_clash(), shape.is_clear(link), shape.can_hang(node, parent, link, charge)
  claim shape.hung(node, parent, link, charge).has_no_clash()

  last_step_of_hanging(shape, node, parent, link, charge)
  turn_makes_no_clash(shape, node, link)
  link_makes_no_clash(shape.turned(node), node, parent, link, charge)
}
