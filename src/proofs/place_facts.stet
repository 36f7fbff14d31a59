// What a Piece, a Handle and a Place say about a shape, and why the heights are enough.

part of places

pub spec fn is_piece(shape: Shape, piece: Piece) -> Bool {
  shape.is_loose(piece.top)
    and piece.load == shape.load(piece.top)
    and every handle in piece.handles { is_handle(shape, piece.top, handle) }
}

pub spec fn is_handle(shape: Shape, top: Int, handle: Handle) -> Bool {
  opaque

  claim if result {
    shape.has(handle.node)
      and shape.root(handle.node) == top
      and shape.free_sockets(handle.node) > 0
  }

  claim if result {
    handle.turning_cost == shape.turning_cost(handle.node)
      and 0 <= handle.height <= 2 * shape.size()
  }

  shape.has(handle.node)
    and shape.root(handle.node) == top
    and shape.free_sockets(handle.node) > 0
    and handle.turning_cost == shape.turning_cost(handle.node)
    and 0 <= handle.height <= 2 * shape.size()
    and every other in 0..shape.size() {
      if shape.root(other) == top { shape.distance(handle.node, other) <= handle.height }
    }
}

pub spec fn is_link(shape: Shape, node: Int, up: Neighbor) -> Bool {
  offers(shape.site.problem, shape.site.quotes, node, up.node, up.link, up.charge)
}

pub spec fn are_true(shape: Shape, extra: Int, known: UpstreamCosts) -> Bool {
  every node, cost in known { cost == shape.upstream_cost(node, extra) }
}

pub spec fn placed(shape: Shape, place: Place) -> Shape {
  shape.hung(place.node, place.up.node, place.up.link, place.up.charge)
}

// Hanging the piece there costs just what the place says.
pub spec fn is_place(shape: Shape, top: Int, place: Place) -> Bool {
  is_way_in(shape, top, place.node, place.up)
    and place.cost == placed(shape, place).cost() - shape.cost()
}

// Hanging the piece by this link attaches it, and keeps every limit.
pub spec fn is_way_in(shape: Shape, top: Int, node: Int, up: Neighbor) -> Bool {
  shape.can_hang(node, up.node, up.link, up.charge)
    and shape.root(node) == top
    and shape.is_attached(up.node)
    and shape.free_sockets(up.node) > 0
    and shape.has_room(up.node, shape.load(top))
    and if shape.is_within_limits() {
      shape.hung(node, up.node, up.link, up.charge).is_within_limits()
    }
}

pub proof fn what_attaching_does(shape: Shape, node: Int, up: Neighbor) {
  spec after = shape.hung(node, up.node, up.link, up.charge)
  spec hub = shape.site.hub

  require shape.can_hang(node, up.node, up.link, up.charge)

  claim after.free_sockets(hub) == shape.free_sockets(hub) - Int(up.node == hub)
  claim every other in 0..shape.size() {
    after.root(other)
      == shape.root(if shape.root(other) == shape.root(node) { up.node } else { other })
  } by {
    shapes.node_after_hanging(shape, node, up.node, up.link, up.charge, other)
  }

  shapes.node_after_hanging(shape, node, up.node, up.link, up.charge, hub)
}

// A piece's summary stays true when a subtree is cut from the tree.
pub proof fn handle_after_cut(shape: Shape, cut: Int, top: Int, handle: Handle) {
  require shape.is_loose(top),
    is_handle(shape, top, handle),
    not shape.is_root(cut),
    shape.is_attached(cut)
  claim is_handle(shape.cut(cut), top, handle)

  shapes.piece_after_cut(shape, cut, handle.node, top)
  prove every other in 0..shape.size() {
    if shape.cut(cut).root(other) == top {
      shape.cut(cut).distance(handle.node, other) <= handle.height
    }
  } by {
    shapes.piece_after_cut(shape, cut, handle.node, other)
  }
}

pub proof fn hanging_keeps_limits(shape: Shape, top: Int, handle: Handle, up: Neighbor) {
  spec after = shape.hung(handle.node, up.node, up.link, up.charge)

  require shape.is_within_limits(),
    shape.is_loose(top),
    is_handle(shape, top, handle),
    is_link(shape, handle.node, up)
  require shape.free_sockets(up.node) > 0, shape.root(up.node) != top, shape.is_clear(up.link)
  require if shape.is_attached(up.node) {
    shape.level(up.node) + 1 + handle.height <= shape.site.deepest
  }

  claim after.is_within_limits()

  unfold shape.is_within_limits()
  unfold is_handle(shape, top, handle)
  shapes.hanging_makes_no_clash(shape, handle.node, up.node, up.link, up.charge)
  prove every node in 0..shape.size() {
    (if after.is_attached(node) { after.level(node) <= shape.site.deepest })
      and (node == shape.site.hub or after.free_sockets(node) >= 0)
  } by {
    shapes.node_after_hanging(shape, handle.node, up.node, up.link, up.charge, node)
  }
}

pub spec fn has_place_alone(shape: Shape, node: Int, up: Neighbor) -> Bool {
  not shape.is_attached(node)
    and shape.free_sockets(node) > 0
    and shape.has_place(up.node, shape.load(node), 0)
    and shape.is_clear(up.link)
}

pub proof fn alone_has_a_way_in(shape: Shape, node: Size, up: Neighbor) {
  require shape.is_settled(), is_link(shape, node, up), has_place_alone(shape, node, up)
  claim shape.is_alone(node) and is_way_in(shape, node, node, up)

  hanging_keeps_limits(shape, node, lone_handle(node), up)
}

// The cost of a handle's turn and of one more link fits in an Int.
pub proof fn own_cost_fits(shape: Shape, top: Int, handle: Handle, up: Neighbor) {
  spec cost = up.charge.exact_cost(cables.price_for(shape.site.problem.cables, shape.load(top)))

  require shape.is_loose(top), is_handle(shape, top, handle), is_link(shape, handle.node, up)

  claim cost == link_cost(shape.site, up.charge, shape.load(top)) and 0 <= cost <= Int.max_value()
  claim -Int.max_value() <= handle.turning_cost + cost <= Int.max_value()

  shapes.turning_cost_fits(shape, handle.node)
  shapes.link_cost_is_small(shape.site, handle.node, up.node, up.link, up.charge, shape.load(top))
}

// Each visit but the first comes after its parent's.
spec fn follows_parent(shape: Shape, visits: [Visit], at: Int) -> Bool {
  0 <= at < visits.size
    and (at == 0
      or (visits[at].parent < at
        and visits[visits[at].parent].node == shape.parent(visits[at].node)))
}

spec fn is_unmeasured(visit: Visit) -> Bool {
  visit.longest_down == 0 and visit.second_down == 0 and visit.longest_up == 0
}

spec fn are_visits(shape: Shape, nodes: [Int], visits: [Visit]) -> Bool {
  visits.size == nodes.size and every at, visit in visits {
    visit.node == nodes[at]
      and follows_parent(shape, visits, at)
      and visit.turning_cost == shape.turning_cost(visit.node)
  }
}

spec fn same_visits(a: [Visit], b: [Visit]) -> Bool {
  a.size == b.size and every at in 0..a.size {
    a[at].node == b[at].node
      and a[at].parent == b[at].parent
      and a[at].turning_cost == b[at].turning_cost
  }
}

spec fn are_siblings(visits: [Visit], a: Int, b: Int) -> Bool {
  0 < a < visits.size and 0 < b < visits.size and a != b and visits[a].parent == visits[b].parent
}

// Whether the ways down through the visits from `first` on have been passed to their parents.
spec fn has_ways_down(visits: [Visit], first: Int) -> Bool {
  (every at, visit in visits {
    0 <= visit.second_down <= visit.longest_down < visits.size - at
  })
    and (every at in max(first, 1)..visits.size {
      visits[at].parent < at and visits[at].longest_down < visits[visits[at].parent].longest_down
    })
    and every a in max(first, 1)..visits.size, b in max(first, 1)..visits.size {
      if are_siblings(visits, a, b) {
        min(visits[a].longest_down, visits[b].longest_down) < visits[visits[a].parent].second_down
      }
    }
}

// Whether the ways up have been worked out for the first `count` visits.
spec fn has_ways_up(visits: [Visit], count: Int) -> Bool {
  (every at, visit in visits { 0 <= visit.longest_up < visits.size + at })
    and (every at in 1..min(count, visits.size) {
      visits[at].parent < at and visits[at].longest_up > visits[visits[at].parent].longest_up
    })
    and every a in 1..min(count, visits.size), b in 1..visits.size {
      if are_siblings(visits, a, b) { visits[a].longest_up >= visits[b].longest_down + 2 }
    }
}

spec fn are_measured(shape: Shape, top: Int, nodes: [Int], visits: [Visit]) -> Bool {
  opaque

  claim if result { visits.size == nodes.size }

  shape.lists_subtree(top, nodes)
    and are_visits(shape, nodes, visits)
    and has_ways_down(visits, 1)
    and has_ways_up(visits, visits.size)
}

// What the next three lemmas need to know about a visit and its parent's.
proof fn step_up(shape: Shape, top: Int, nodes: [Int], visits: [Visit], at: Int, other: Int) {
  require are_measured(shape, top, nodes, visits), 0 <= at < visits.size, 0 <= other < visits.size

  spec visit = visits[at]
  claim shape.is_under(nodes[at], top)
    and nodes[0] == top
    and visit.longest_down >= 0
    and visit.longest_up >= 0
  claim (nodes[at] == nodes[other]) == (at == other)
  claim if at > 0 {
    visit.parent < at
      and nodes[visit.parent] == shape.parent(nodes[at])
      and not shape.is_root(nodes[at])
      and visit.longest_down < visits[visit.parent].longest_down
      and visit.longest_up > visits[visit.parent].longest_up
  }

  claim if are_siblings(visits, other, at) { visits[other].longest_up >= visit.longest_down + 2 }
}

proof fn way_down_is_covered(
  shape: Shape,
  top: Int,
  nodes: [Int],
  visits: [Visit],
  from: Int,
  to: Int,
) {
  require shape.is_root(top),
    are_measured(shape, top, nodes, visits),
    0 <= from < visits.size,
    0 <= to < visits.size
  require shape.is_under(nodes[to], nodes[from])
  claim shape.level(nodes[to]) - shape.level(nodes[from]) + visits[to].longest_down
    <= visits[from].longest_down
  decreases to

  step_up(shape, top, nodes, visits, to, from)
  if to != from {
    way_down_is_covered(shape, top, nodes, visits, from, visits[to].parent)
  }
}

// This is a way that goes up one link, and then down by another child.
proof fn way_across_is_covered(
  shape: Shape,
  top: Int,
  nodes: [Int],
  visits: [Visit],
  from: Int,
  to: Int,
) {
  require shape.is_root(top),
    are_measured(shape, top, nodes, visits),
    0 < from < visits.size,
    0 <= to < visits.size

  spec fork = shape.parent(nodes[from])

  require shape.is_under(nodes[to], fork),
    nodes[to] != fork,
    not shape.is_under(nodes[to], nodes[from])

  claim 1 + shape.level(nodes[to]) - shape.level(fork) + visits[to].longest_down
    <= visits[from].longest_up

  decreases to

  step_up(shape, top, nodes, visits, to, from)
  step_up(shape, top, nodes, visits, from, to)
  step_up(shape, top, nodes, visits, visits[from].parent, visits[to].parent)
  if visits[to].parent != visits[from].parent {
    way_across_is_covered(shape, top, nodes, visits, from, visits[to].parent)
  }
}

proof fn every_way_is_covered(
  shape: Shape,
  top: Int,
  nodes: [Int],
  visits: [Visit],
  from: Int,
  to: Int,
) {
  require shape.is_root(top),
    are_measured(shape, top, nodes, visits),
    0 <= from < visits.size,
    0 <= to < visits.size
  claim shape.distance(nodes[from], nodes[to])
    <= if shape.is_under(nodes[to], nodes[from]) {
      visits[from].longest_down
    } else {
      visits[from].longest_up
    }

  decreases from

  step_up(shape, top, nodes, visits, from, to)
  if shape.is_under(nodes[to], nodes[from]) {
    way_down_is_covered(shape, top, nodes, visits, from, to)
    return
  }

  fork = visits[from].parent
  every_way_is_covered(shape, top, nodes, visits, fork, to)
  if to != fork and shape.is_under(nodes[to], nodes[fork]) {
    way_across_is_covered(shape, top, nodes, visits, from, to)
  }
}

proof fn height_is_enough(
  shape: Shape,
  top: Int,
  nodes: [Int],
  visits: [Visit],
  at: Int,
  other: Int,
) {
  require shape.is_root(top), are_measured(shape, top, nodes, visits), 0 <= at < visits.size
  require shape.has(other), shape.root(other) == top
  claim shape.distance(nodes[at], other) <= max(visits[at].longest_down, visits[at].longest_up)

  if nodes.find_where(node => node == other) is some(to) {
    every_way_is_covered(shape, top, nodes, visits, at, to)
  }
}
