// Why the savings method keeps every limit but the hub's sockets, and ends with those kept too.

part of savings

// Whether the forest is a tree and single nodes. The hub may have too many links.
pub spec fn is_mergeable(site: Site, forest: Forest) -> Bool {
  forest.is_sound()
    and identical(forest.site, site)
    and forest.shape.is_tidy()
    and forest.shape.is_within_limits()
}

// This falls when a turn is dropped, or its saving is lowered.
spec fn hopes_of(turns: [Turn]) -> Int {
  claim result >= 0

  turns.sum(turn => turn.saving - Int.min_value() + 1)
}

proof fn one_more_turn(others: [Turn], turn: Turn, all: [Turn]) {
  require is_permutation(others + [turn], all)
  claim hopes_of(all) == hopes_of(others) + turn.saving - Int.min_value() + 1
}

proof fn spoke_keeps_limits(shape: Shape, node: Int, up: Neighbor) {
  spec after = shape.hung(node, up.node, up.link, up.charge)

  require shape.is_tidy(), shape.is_within_limits(), shape.site.deepest > 0
  require places.is_link(shape, node, up), up.node == shape.site.hub, shape.root(node) == node
  require shape.free_sockets(node) != 0, shape.site.loads[node] <= shape.site.capacity
  require shape.is_clear(up.link)

  claim shape.can_hang(node, up.node, up.link, up.charge)
    and shape.has_room(up.node, shape.load(node))
  claim after.is_within_limits()
  claim every other in 0..shape.size() {
    after.root(other) == if other == node { up.node } else { shape.root(other) }
  }

  shapes.loose_node_is_alone(shape, node)
  places.what_attaching_does(shape, node, up)
  unfold shape.is_within_limits()
  shapes.hanging_makes_no_clash(shape, node, up.node, up.link, up.charge)
  prove every other in 0..shape.size() {
    (if after.is_attached(other) { after.level(other) <= shape.site.deepest })
      and (other == shape.site.hub or after.free_sockets(other) >= 0)
  } by {
    shapes.node_after_hanging(shape, node, up.node, up.link, up.charge, other)
  }
}

proof fn what_a_merge_does(shape: Shape, top: Int, place: Place) {
  spec after = places.placed(shape.cut(top), place)
  spec hub = shape.site.hub

  require shape.is_tidy(),
    shape.is_within_limits(),
    shape.parent(top) == hub,
    places.is_place(shape.cut(top), top, place)

  claim after.is_tidy()
    and after.is_within_limits()
    and after.is_attached(top)
    and after.cost() >= 0
  claim if shape.is_crowded() {
    after.free_sockets(hub) > shape.free_sockets(hub)
  } else {
    not after.is_crowded()
  }

  shapes.cut_keeps_limits(shape, top)
  places.what_attaching_does(shape.cut(top), place.node, place.up)
  shapes.cost_fits(after, 0, 0)
}

spec fn is_branch(shape: Shape, nodes: [Size]) -> Bool {
  opaque

  claim if result {
    nodes.size > 0 and every node in nodes { shape.has(node) }
  }

  nodes.size > 0
    and shape.parent(nodes[0]) == shape.site.hub
    and shape.lists_subtree(nodes[0], nodes)
}

spec fn are_the_branches(shape: Shape, branches: [List<Size>]) -> Bool {
  (every nodes in branches { is_branch(shape, nodes) })
    and (every j in 0..branches.size {
      every i in 0..j { branches[i].first() != branches[j].first() }
    })
    and every top in 0..shape.size() {
      if shape.parent(top) == shape.site.hub {
        any nodes in branches { nodes.has(top) }
      }
    }
}

proof fn branches_are_apart(shape: Shape, a: [Size], b: [Size], node: Size) {
  require is_branch(shape, a), is_branch(shape, b), a.has(node), b.has(node)
  claim a.first() == b.first()
}

// Taking other branches apart leaves this one as it was.
proof fn branch_is_whole(start: Shape, shape: Shape, branches: [List<Size>], done: Int) {
  require identical(shape.site, start.site),
    are_the_branches(start, branches),
    0 <= done < branches.size
  require every node in 0..start.size() {
    shape.parent(node)
      == if branches[..done].any(branch => branch.has(node)) { -1 } else { start.parent(node) }
  }

  claim pruning.is_whole(shape, branches[done])

  nodes = branches[done]
  prove every node in nodes, i in 0..done { not branches[i].has(node) } by {
    branches_are_apart(start, branches[i], nodes, node)
  }

  prove every node in nodes { shape.parent(node) == start.parent(node) }
  unfold is_branch(start, nodes)
}
