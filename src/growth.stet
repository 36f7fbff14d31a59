// Attaches the nodes that are still loose, such as those with no link of their own to the hub.

import ./forest { Forest }
import ./places
import ./shape as shapes { Shape }
import ./site { Neighbor }

// Spreads outward from the tree a layer at a time, and attaches each loose node that fits. Returns
// whether it attached any.
internal fn grow(edit forest: Forest) -> ignorable Bool {
  spec start = old forest.shape
  proved require forest.is_sound() and forest.shape.is_tidy() and forest.shape.is_within_limits()
  claim never panics
  claim terminates
  claim has_grown(start, forest) and result == (forest.shape.loose_count() < start.loose_count())
  claim result or (has_no_room_left(forest.shape) and identical(forest.shape, start))

  var queue = forest.subtree(forest.site.hub), next = 0
  already_attached = queue.size
  spec first = queue

  // A node that has no place isn't tried again until the tree has grown.
  var stuck = Set<Size>()
  while next < queue.size {
    invariant has_grown(start, forest)
      and 0 <= next <= queue.size
      and every node in queue { start.has(node) }
    invariant every node in stuck { is_stuck(forest.shape, node) }
    invariant if queue.size == already_attached {
      identical(forest.shape, start)
        and queue == first
        and every i in 0..next { are_stuck(start, start.site.neighbors[first[i]]) }
    }

    decreases already_attached + start.loose_count() - next

    spec seen = queue
    for position in 0..forest.site.neighbors[queue[next]].size {
      invariant has_grown(start, forest)
        and 0 <= next < queue.size
        and every node in queue { start.has(node) }
      invariant queue.size - already_attached == start.loose_count() - forest.shape.loose_count()
      invariant every node in stuck { is_stuck(forest.shape, node) }
      invariant queue.size >= seen.size and queue[next] == seen[next]
      invariant if queue.size == already_attached {
        identical(forest.shape, start)
          and queue == first
          and are_stuck(start, start.site.neighbors[seen[next]][..position])
      }

      node = forest.site.neighbors[queue[next]][position].node
      if forest.members[node].is_attached or stuck.has(node) { continue }
      proof shapes.loose_node_is_alone(forest.shape, node)
      up = roomiest_link(forest, node) else {
        stuck.add(node)
        continue
      }

      proof {
        places.what_attaching_does(forest.shape, node, up)
        shapes.one_node_fewer_is_loose(
          forest.shape,
          node,
          forest.shape.hung(node, up.node, up.link, up.charge),
        )
      }

      forest.hang(node, up)
      queue.push(node)
      stuck.clear()
    }

    next += 1
  }

  forest.commit()
  queue.size > already_attached
}

// The shallowest place for a node, and of those the one on the lightest branch. Cost only breaks a
// tie, since it can be lowered later, while a branch that wanders or fills up shuts other nodes
// out.
internal fn roomiest_link(forest: Forest, node: Size) -> Neighbor? {
  spec shape = forest.shape
  proved require forest.is_sound() and shape.is_alone(node)
  claim never panics
  claim terminates
  claim if result is some(up) {
    places.is_way_in(shape, node, node, up)
  } else {
    is_stuck(shape, node)
  }

  piece = places.piece_at(forest, node)
  handle = try piece.handles.first()
  prove places.is_handle(shape, node, handle) and handle.node == node and handle.height == 0
  fitting = forest.site.neighbors[node].filter(up => places.fits(forest, piece, handle, up))
  prove every up in fitting {
    places.is_link(shape, node, up)
      and shape.has_place(up.node, piece.load, 0)
      and shape.is_clear(up.link)
  }

  prove every up in forest.site.neighbors[node] {
    if shape.has_place(up.node, piece.load, 0) and shape.is_clear(up.link) { fitting.has(up) }
  }

  roomiest =
    try fitting.min_by(up => (forest.members[up.node].depth, -places.spare_load(forest, up.node)))
  proof if shape.is_within_limits() { places.hanging_keeps_limits(shape, node, handle, roomiest) }
  roomiest
}

// Whether the forest still keeps the limits that it started with, and has no more loose nodes.
pub spec fn has_grown(start: Shape, forest: Forest) -> Bool {
  shape = forest.shape
  forest.is_sound()
    and identical(shape.site, start.site)
    and shape.is_tidy()
    and shape.is_within_limits()
    and (start.is_crowded() or not shape.is_crowded())
    and shape.loose_count() <= start.loose_count()
}

// The tree keeps every limit, and either has more nodes or is just as it was.
pub spec fn has_grown_or_stayed(start: Shape, forest: Forest, has_gained: Bool) -> Bool {
  has_grown(start, forest)
    and if has_gained {
      forest.shape.loose_count() < start.loose_count()
    } else {
      identical(forest.shape, start)
    }
}

// Whether no loose neighbor of the tree has a place in it.
pub spec fn has_no_room_left(shape: Shape) -> Bool {
  every node, row in shape.site.neighbors {
    if shape.is_attached(node) { are_stuck(shape, row) }
  }
}

pub spec fn are_stuck(shape: Shape, neighbors: [Neighbor]) -> Bool {
  every neighbor in neighbors {
    shape.is_attached(neighbor.node) or is_stuck(shape, neighbor.node)
  }
}

pub spec fn is_stuck(shape: Shape, node: Int) -> Bool {
  opaque

  not shape.has(node) or shape.free_sockets(node) <= 0 or every up in shape.site.neighbors[node] {
    not (shape.has_place(up.node, shape.load(node), 0) and shape.is_clear(up.link))
  }
}
