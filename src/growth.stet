// Attaches the nodes that are still loose, such as those with no link of their own to the hub.

import ./forest { Forest }
import ./places
import ./site { Neighbor }

// Spreads outward from the tree a layer at a time, and attaches each loose node that fits. Every
// loose piece has to be a single node. Returns whether it attached any.
pub fn grow(edit forest: Forest) -> ignorable Bool {
  var queue = forest.subtree(forest.site.hub), next = 0
  already_attached = queue.size
  while next < queue.size {
    for position in 0..forest.site.neighbors[queue[next]].size {
      node = forest.site.neighbors[queue[next]][position].node
      if forest.members[node].is_attached { continue }
      up = roomiest_link(forest, node) else continue
      forest.hang(node, up)
      queue.push(node)
    }

    next += 1
  }

  forest.commit()
  queue.size > already_attached
}

// The shallowest place for a node, and of those the one on the lightest branch. Cost only breaks a
// tie, since it can be lowered later, while a branch that wanders or fills up shuts other nodes
// out.
fn roomiest_link(forest: Forest, node: Size) -> Neighbor? {
  piece = places.piece_at(forest, node)
  handle = try piece.handles.first()
  forest.site.neighbors[node]
    .filter(up => places.fits(forest, piece, handle, up.node))
    .min_by(up => (forest.members[up.node].depth, -places.spare_load(forest, up.node)))
}
