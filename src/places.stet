// Finds where a loose piece can hang without breaking a limit, and what that would cost.

part proofs/place_facts

import ./cables
import ./forest as forests { Forest }
import ./shape as shapes { Shape, link_cost }
import ./site { Neighbor, offers }

// A summary of a loose piece, which stays true until that piece is edited.
pub data Piece { top: Size, load: Int, handles: List<Handle> }

// A node with a free socket, by which its piece could hang.
pub data Handle {
  node: Size,
  // The number of links to the farthest node of the piece.
  height: Int,
  // What it costs to recable the piece so that its load flows to this node. It may be negative.
  turning_cost: Int,
}

// The handle of a node that's a piece by itself. It has nothing below it, and nothing to recable.
fn lone_handle(node: Size) -> Handle { Handle { node, height: 0, turning_cost: 0 } }

// A way to hang a piece, and how much it adds to the forest's cost.
pub data Place { node: Size, up: Neighbor, cost: Int }

// For some nodes, what it costs to carry one piece's load from there to the hub. It stays true
// until the forest is edited, and saves each of the piece's links from walking the same way again.
pub type UpstreamCosts = Map<Size, Int>

// A node of a piece. `parent` is a position in the list of visits.
data Visit {
  node: Size,
  parent: Size,
  turning_cost: Int,
  // The two longest ways down, through different children, and the longest that starts upward.
  longest_down: Int = 0,
  second_down: Int = 0,
  longest_up: Int = 0,
}

internal fn piece_at(forest: Forest, top: Size) -> Piece {
  spec shape = forest.shape
  proved require forest.is_sound() and shape.is_loose(top)
  claim never panics
  claim terminates
  claim result.top == top and is_piece(shape, result)
  claim if shape.is_alone(top) and shape.free_sockets(top) > 0 {
    result.handles.size > 0 and result.handles[0].height == 0
  }

  var visits = visits_below(forest, top)
  spec nodes: [Int] = visits.map(visit => visit.node)
  proof shapes.walk_is_short(shape, top, nodes, nodes.size)
  proof shapes.walk_is_complete(shape, top, nodes)
  prove if shape.is_alone(top) { visits.size == 1 }

  measure_heights(edit visits)
  var handles = List<Handle>()
  for at, visit in visits {
    invariant every handle in handles { is_handle(shape, top, handle) }

    if forest.free_sockets(visit.node) <= 0 { continue }
    height = max(visit.longest_down, visit.longest_up)
    prove every other in 0..shape.size() {
      if shape.root(other) == top { shape.distance(visit.node, other) <= height }
    } by {
      height_is_enough(shape, top, nodes, visits, at, other)
    }

    handle = Handle { node: visit.node, height, turning_cost: visit.turning_cost }
    handles.push(handle)
  }

  Piece { top, load: forest.members[top].load, handles }
}

// The nodes of a loose piece, with each parent before its children.
fn visits_below(forest: Forest, top: Size) -> List<Visit> {
  spec shape = forest.shape
  proved require forest.is_sound() and shape.is_loose(top)
  claim never panics
  claim terminates
  claim shape.has_walked(top, result.map(visit => visit.node), result.size)
  claim are_visits(shape, result.map(visit => visit.node), result)
    and every visit in result { is_unmeasured(visit) }

  load = forest.members[top].load
  var visits: List<Visit> = [Visit { node: top, parent: 0, turning_cost: 0 }], next = 0
  spec var nodes: [Int] = [top]
  while next < visits.size {
    invariant shape.has_walked(top, nodes, next) and 0 <= next <= nodes.size
    invariant are_visits(shape, nodes, visits) and every visit in visits { is_unmeasured(visit) }
    decreases shape.size() - next

    Visit { node, turning_cost, .. } = visits[next]
    proof {
      shapes.walk_is_short(shape, top, nodes, next)
      forests.children_are_listed(forest, node)
      shapes.walk_goes_on(shape, top, nodes, next, forest.members[node].children)
    }

    prove shape.root(node) == top
    for done, child in forest.members[node].children {
      invariant are_visits(shape, nodes + forest.members[node].children[..done], visits)
        and every visit in visits { is_unmeasured(visit) }

      prove shape.parent(child) == node and shape.root(child) == top
      proof {
        shapes.everything_above_is_within_capacity(shape, child, child)
        shapes.everything_above_is_within_capacity(shape, child, top)
        shapes.recabling_fits(shape, child, load - shape.load(child))
        shapes.turning_cost_fits(shape, child)
      }

      below = forest.members[child]
      up = below.up else panic("a child has a parent")
      turn = forest.recabling_cost(up, below.load, load - below.load)
      prove turning_cost + turn == shape.turning_cost(child)
      visits.push(Visit { node: child, parent: next, turning_cost: turning_cost + turn })
    }

    spec nodes = nodes + forest.members[node].children
    next += 1
  }

  prove nodes == visits.map(visit => visit.node)
  visits
}

fn measure_heights(edit visits: [Visit]) {
  proved require every at, visit in visits {
    is_unmeasured(visit) and (at == 0 or visit.parent < at)
  }

  claim never panics
  claim same_visits(old visits, visits)
    and has_ways_down(visits, 1)
    and has_ways_up(visits, visits.size)

  for position in reverse 1..visits.size {
    invariant same_visits(old visits, visits) and has_ways_down(visits, position)

    way = visits[position].longest_down + 1
    edit parent = visits[visits[position].parent]
    parent.second_down = max(parent.second_down, min(parent.longest_down, way))
    parent.longest_down = max(parent.longest_down, way)
  }

  for position in 1..visits.size {
    invariant same_visits(old visits, visits)
      and has_ways_down(visits, 1)
      and has_ways_up(visits, position)

    parent = visits[visits[position].parent]
    is_on_longest = visits[position].longest_down + 1 == parent.longest_down
    beside = if is_on_longest { parent.second_down } else { parent.longest_down }
    visits[position].longest_up = max(parent.longest_up, beside) + 1
  }
}

// The cheapest place for a piece that keeps every limit and costs no more than the budget.
internal fn cheapest_place(forest: Forest, piece: Piece, budget: Int) -> Place? {
  proved require forest.is_sound() and is_piece(forest.shape, piece)
  claim never panics
  claim terminates
  claim if result is some(place) {
    is_place(forest.shape, piece.top, place) and place.cost <= budget
  }

  if piece.load > forest.site.capacity { return none }
  price = forest.site.price(piece.load)
  var best: Place? = none, most = budget, known = UpstreamCosts()
  for handle in piece.handles {
    invariant are_true(forest.shape, piece.load, known)
    invariant most <= budget
      and if best is some(found) {
        is_place(forest.shape, piece.top, found) and found.cost <= budget
      }

    // The piece would be too deep this way up, even if it hung from the hub.
    if handle.height >= forest.site.deepest { continue }
    for up in forest.site.neighbors[handle.node] {
      proof own_cost_fits(forest.shape, piece.top, handle, up)

      // More load never makes the way to the hub cheaper, so that can't make up for a dear link.
      if handle.turning_cost + up.charge.cost(price) > most {
        if handle.turning_cost + forest.site.least_cost_from(handle.node, up, price) > most {
          break
        }

        continue
      }

      if not fits(forest, piece, handle, up) { continue }

      place = place_by(forest, piece.load, handle, up, edit known)
      if place.cost <= most {
        best = place
        most = place.cost - 1
      }
    }
  }

  best
}

// The place that a link offers to a piece with this load, which has to fit there.
internal fn place_by(
  forest: Forest,
  load: Int,
  handle: Handle,
  up: Neighbor,
  edit known: UpstreamCosts,
) -> Place {
  spec shape = forest.shape
  spec top = shape.root(handle.node)
  proved require forest.is_sound() and shape.is_loose(top) and load == shape.load(top)
  proved require is_handle(shape, top, handle)
  proved require is_link(shape, handle.node, up)
    and shape.has_place(up.node, load, handle.height)
    and shape.is_clear(up.link)
  proved require are_true(shape, load, known)
  claim never panics
  claim terminates
  claim is_place(shape, top, result) and result.cost > Int.min_value()
  claim are_true(shape, load, known)

  proof {
    own_cost_fits(shape, top, handle, up)
    shapes.totals_after_hanging(shape, handle.node, up.node, up.link, up.charge)
    shapes.cost_fits(shape, 0, 0)
    shapes.cost_fits(shape.hung(handle.node, up.node, up.link, up.charge), 0, 0)
    if shape.is_within_limits() { hanging_keeps_limits(shape, top, handle, up) }
  }

  own_cost = handle.turning_cost + up.charge.cost(forest.site.price(load))
  cost = own_cost + upstream_cost(forest, up.node, load, edit known)
  Place { node: handle.node, up, cost }
}

// The place that a link offers to a single loose node, which has to fit there.
internal fn place_alone(forest: Forest, node: Size, up: Neighbor) -> Place {
  spec shape = forest.shape
  proved require forest.is_sound() and shape.is_settled() and is_link(shape, node, up)
  proved require has_place_alone(shape, node, up)
  claim never panics
  claim terminates
  claim shape.is_alone(node) and is_place(shape, node, result)
  claim result.node == node and result.up == up

  var known = UpstreamCosts()
  place_by(forest, forest.members[node].load, lone_handle(node), up, edit known)
}

// The cheapest place that one of these links offers to a single loose node.
internal fn cheapest_alone(forest: Forest, node: Size, links: [Neighbor]) -> Place? {
  spec shape = forest.shape
  proved require forest.is_sound() and shape.is_settled() and shape.is_alone(node)
  proved require every up in links { is_link(shape, node, up) }
  claim never panics
  claim terminates
  claim if result is some(place) { is_place(shape, node, place) and place.node == node }

  load = forest.members[node].load
  if load > forest.site.capacity or forest.free_sockets(node) <= 0 { return none }
  (handle, price) = (lone_handle(node), forest.site.price(load))
  var best: Place? = none, most = Int.max_value(), known = UpstreamCosts()
  for up in links {
    proof own_cost_fits(shape, node, handle, up)
    if up.charge.cost(price) > most or not fits_alone(forest, node, up) { continue }
    place = place_by(forest, load, handle, up, edit known)
    if place.cost <= most {
      best = place
      most = place.cost - 1
    }
  }

  best
}

// Whether a piece can hang by this link with every limit kept, and without a clash.
internal fn fits(forest: Forest, piece: Piece, handle: Handle, up: Neighbor) -> Bool {
  spec shape = forest.shape
  proved require forest.is_sound() and is_link(shape, handle.node, up)
  proved require is_handle(shape, piece.top, handle)
  claim never panics
  claim terminates
  claim result == (shape.has_place(up.node, piece.load, handle.height) and shape.is_clear(up.link))

  can_take(forest, piece, handle, up.node) and forest.is_clear(up.link)
}

// Whether a parent has the depth, the socket and the spare load that a piece needs.
internal fn can_take(forest: Forest, piece: Piece, handle: Handle, parent: Size) -> Bool {
  proved require forest.is_sound()
    and forest.shape.has(parent)
    and is_handle(forest.shape, piece.top, handle)
  claim never panics
  claim result == forest.shape.has_place(parent, piece.load, handle.height)

  is_near_enough(forest, handle, parent)
    and forest.free_sockets(parent) > 0
    and piece.load <= spare_load(forest, parent)
}

// Whether a node is loose and can hang by this link. It needs no Piece, so it's quick.
internal fn fits_alone(forest: Forest, node: Size, up: Neighbor) -> Bool {
  spec shape = forest.shape
  proved require forest.is_sound() and shape.is_tidy() and is_link(shape, node, up)
  claim never panics
  claim terminates
  claim result == has_place_alone(shape, node, up)

  if forest.members[node].is_attached or forest.free_sockets(node) <= 0 { return false }
  is_near_enough(forest, lone_handle(node), up.node)
    and forest.free_sockets(up.node) > 0
    and forest.members[node].load <= spare_load(forest, up.node)
    and forest.is_clear(up.link)
}

// Whether the parent is attached, at a depth that leaves room for the whole piece.
internal fn is_near_enough(forest: Forest, handle: Handle, parent: Size) -> Bool {
  spec shape = forest.shape
  proved require forest.is_sound() and shape.has(parent) and 0 <= handle.height <= 2 * shape.size()
  claim never panics
  claim result
    == (shape.is_attached(parent)
      and shape.level(parent) + 1 + handle.height <= forest.site.deepest)

  proof shapes.level_is_small(shape, parent)
  member = forest.members[parent]
  member.is_attached and member.depth + 1 + handle.height <= forest.site.deepest
}

// How much more load an attached node's branch can take. At the hub, that's a whole new branch.
internal fn spare_load(forest: Forest, node: Size) -> Int {
  spec shape = forest.shape
  proved require forest.is_sound() and shape.has(node) and shape.is_attached(node)
  claim never panics
  claim result >= 0 and every extra: Int { shape.has_room(node, extra) == (extra <= result) }

  proof { forests.top_is_true(forest, node) }

  forest.site.capacity - forest.members[forest.members[node].top].load
}

// What it costs to carry more load from a node to the hub.
internal fn upstream_cost(
  forest: Forest,
  node: Size,
  extra: Int,
  edit known: UpstreamCosts,
) -> Int {
  spec shape = forest.shape
  proved require forest.is_sound()
    and shape.has(node)
    and extra >= 0
    and shape.has_room(node, extra)
    and are_true(shape, extra, known)
  claim never panics
  claim terminates
  claim result == shape.upstream_cost(node, extra) and are_true(shape, extra, known)

  // Each node that's passed is listed with the cost of getting to it.
  var cost = 0, at = node, passed = List<(Size, Int)>()
  while not known.has(at) and forest.members[at].up is some(up) {
    invariant shape.has(at) and shape.is_under(node, at)
    invariant cost + shape.upstream_cost(at, extra) == shape.upstream_cost(node, extra)
    invariant every (above, so_far) in passed {
      so_far + shape.upstream_cost(above, extra) == shape.upstream_cost(node, extra)
        and -Int.max_value() <= shape.upstream_cost(above, extra) <= Int.max_value()
    }

    decreases shape.level(at)

    prove shape.load(at) + extra <= forest.site.capacity
    proof {
      shapes.parent_is_above(shape, node, at)
      shapes.recabling_fits(shape, at, shape.load(at) + extra)
      shapes.cost_fits(shape, node, extra)
      shapes.cost_fits(shape, at, extra)
      shapes.cost_fits(shape, up.node, extra)
    }

    passed.push((at, cost))
    load = forest.members[at].load
    cost += forest.recabling_cost(up, load, load + extra)
    at = up.node
  }

  proof shapes.cost_fits(shape, node, extra)
  cost += known.get(at) else 0
  for (above, so_far) in passed {
    invariant are_true(shape, extra, known)

    known[above] = cost - so_far
  }

  cost
}
