// Puts a single loose node in the tree by a given link. Any stage may use these steps, and the ones
// in pruning.stet that take nodes out.

import ./forest { Forest }
import ./places
import ./shape as shapes
import ./site { Neighbor }

internal fn attach(edit forest: Forest, node: Size, up: Neighbor) {
  spec start = old forest.shape
  proved require forest.is_sound() and start.is_settled() and start.is_alone(node)
  proved require places.is_way_in(start, node, node, up)
  claim never panics
  claim terminates
  claim has_attached(old forest, forest, 1)
  claim identical(forest.shape, start.hung(node, up.node, up.link, up.charge))

  proof {
    places.what_attaching_does(start, node, up)
    shapes.one_node_fewer_is_loose(start, node, start.hung(node, up.node, up.link, up.charge))
  }

  forest.hang(node, up)
}

// Attaches a node by this link if it's loose and fits there, and returns whether it did.
internal fn attach_if_it_fits(edit forest: Forest, node: Size, up: Neighbor) -> ignorable Bool {
  spec start = old forest.shape
  proved require forest.is_sound() and start.is_settled() and places.is_link(start, node, up)
  claim never panics
  claim terminates
  claim result == places.has_place_alone(start, node, up)
  claim has_attached(old forest, forest, Int(result))
  claim identical(
    forest.shape,
    if result { start.hung(node, up.node, up.link, up.charge) } else { start },
  )

  if not places.fits_alone(forest, node, up) { return false }
  proof places.alone_has_a_way_in(start, node, up)
  attach(edit forest, node, up)
  true
}

// Whether the later tree has this many more nodes, keeps every limit, and can be undone. The
// count is negative if it has fewer.
pub spec fn has_attached(before: Forest, after: Forest, count: Int) -> Bool {
  after.is_sound()
    and identical(after.site, before.site)
    and after.shape.is_settled()
    and after.follows(before)
    and after.shape.loose_count() == before.shape.loose_count() - count
}
