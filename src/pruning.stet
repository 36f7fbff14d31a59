// Takes nodes out of the tree.

import ./forest { Forest }
import ./shape as shapes { Shape }

// Cuts every link of a subtree, from the leaves inward, which leaves each of its nodes alone.
internal fn take_apart(edit forest: Forest, nodes: [Size]) {
  spec start = old forest.shape
  proved require forest.is_sound() and start.is_tidy() and start.is_within_limits()
  proved require is_whole(start, nodes)
  claim never panics
  claim terminates
  claim has_lost(old forest, forest, nodes)

  for at, node in reverse nodes {
    invariant has_lost(old forest, forest, nodes[at..])

    prove not nodes[at + 1..].has(node)
    proof cutting_a_leaf_is_tidy(forest.shape, node)
    forest.cut(node)
  }
}

// Whether the later forest is the same but for the links of these nodes, and can be undone.
pub spec fn has_lost(before: Forest, after: Forest, nodes: [Size]) -> Bool {
  shape = after.shape
  after.is_sound()
    and identical(after.site, before.site)
    and after.follows(before)
    and shape.is_tidy()
    and shape.is_within_limits()
    and (before.shape.is_crowded() or not shape.is_crowded())
    and shape.loose_count() == before.shape.loose_count() + nodes.size
    and every other in 0..shape.size() {
      shape.parent(other) == if nodes.has(other) { -1 } else { before.shape.parent(other) }
    }
}

// Whether these are linked nodes, each followed somewhere by all of its children.
pub spec fn is_whole(shape: Shape, nodes: [Size]) -> Bool {
  (every node in nodes { not shape.is_root(node) })
    and (every j in 0..nodes.size {
      every i in 0..j { nodes[i] != nodes[j] and shape.parent(nodes[i]) != nodes[j] }
    })
    and every child in 0..shape.size() {
      if any node in nodes { shape.parent(child) == node } { nodes.has(child) }
    }
}

proof fn cutting_a_leaf_is_tidy(shape: Shape, leaf: Int) {
  require shape.is_tidy(), shape.is_within_limits(), not shape.is_root(leaf)
  require every child in 0..shape.size() { shape.parent(child) != leaf }
  claim shape.cut(leaf).is_tidy() and shape.cut(leaf).is_within_limits()
  claim shape.is_crowded() or not shape.cut(leaf).is_crowded()
  claim shape.cut(leaf).loose_count() == shape.loose_count() + 1

  shapes.cut_keeps_limits(shape, leaf)
  prove every node in 0..shape.size() {
    node == leaf or shape.cut(leaf).root(node) == shape.root(node)
  } by {
    shapes.nothing_is_under_a_leaf(shape, leaf, node)
  }

  shapes.one_node_fewer_is_loose(shape.cut(leaf), leaf, shape)
}
