// What the search's steps do to the limits, and to the number of loose nodes.

part of shape

pub proof fn cut_keeps_limits(shape: Shape, node: Int) {
  spec after = shape.cut(node)

  require shape.is_within_limits(), not shape.is_root(node), shape.is_attached(node)

  claim after.is_within_limits() and after.is_loose(node) and after.load(node) == shape.load(node)
  claim after.free_sockets(shape.site.hub)
    == shape.free_sockets(shape.site.hub) + Int(shape.parent(node) == shape.site.hub)
  claim every other in 0..shape.size() {
    after.root(other) == shape.root(other)
      or (shape.is_attached(other) and after.root(other) == node)
  }

  unfold shape.is_within_limits()
  cut_makes_no_clash(shape, node)
}

pub proof fn same_nodes_same_count(shape: Shape, later: Shape) {
  require shape.gains(shape.site.hub, later)
  claim later.loose_count() == shape.loose_count()
}

pub proof fn one_node_fewer_is_loose(shape: Shape, node: Int, later: Shape) {
  require shape.is_alone(node), shape.gains(node, later)
  claim later.loose_count() == shape.loose_count() - 1

  count_differs_at(
    range_list(0, shape.size()),
    node,
    other => not shape.is_attached(other),
    other => not later.is_attached(other),
  )
}

pub proof fn one_node_more_is_loose(shape: Shape, node: Int, later: Shape) {
  require shape.has(node), shape.is_attached(node), shape.loses(node, later)
  claim later.loose_count() == shape.loose_count() + 1

  count_differs_at(
    range_list(0, shape.size()),
    node,
    other => not shape.is_attached(other),
    other => not later.is_attached(other),
  )
}

pub proof fn loose_node_is_alone(shape: Shape, node: Int) {
  require shape.is_tidy(), shape.has(node), not shape.is_attached(node)
  claim shape.is_alone(node) and shape.load(node) == shape.site.loads[node]

  load_when_alone(shape, node)
}

pub proof fn nothing_is_under_a_leaf(shape: Shape, leaf: Int, node: Int) {
  require every child in 0..shape.size() { shape.parent(child) != leaf }
  claim shape.is_under(node, leaf) == (node == leaf)
  decreases shape.level(node)

  if not shape.is_root(node) { nothing_is_under_a_leaf(shape, leaf, shape.parent(node)) }
}

pub proof fn cutting_a_leaf(shape: Shape, leaf: Int) {
  spec after = shape.cut(leaf)

  require shape.is_within_limits(), shape.is_end(leaf), shape.is_attached(leaf)

  claim after.is_within_limits() and (shape.is_crowded() or not after.is_crowded())
  claim every node in 0..shape.size() {
    after.root(node) == if node == leaf { leaf } else { shape.root(node) }
  } by {
    nothing_is_under_a_leaf(shape, leaf, node)
  }

  cut_keeps_limits(shape, leaf)
  prove every child in 0..shape.size() { shape.parent(child) != leaf } by {
    children_after_cut(shape, child, leaf)
  }
}

pub proof fn dropping_an_end(shape: Shape, end: Int) {
  require shape.is_settled(), shape.is_end(end)
  claim shape.is_attached(end) and shape.cut(end).is_settled() and shape.loses(end, shape.cut(end))

  cutting_a_leaf(shape, end)
}
