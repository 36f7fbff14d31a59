// Finds what stands between a loose piece and the places that it would like.

import ./forest as forests { Forest }
import ./places { Handle, Piece, Place, is_piece }
import ./shape as shapes { Shape }
import ./site { Neighbor }

// A link from a piece to the tree that a limit or a clash rules out.
pub data Blocked { handle: Handle, up: Neighbor }

// A blocked link, and a node at or above its far end, whose subtree could take the piece along.
pub data Ride { link: Blocked, carrier: Size }

// The blocked links that might be within the budget.
internal fn blocked_links(forest: Forest, piece: Piece, budget: Int) -> List<Blocked> {
  spec shape = forest.shape
  proved require forest.is_sound() and is_piece(shape, piece) and piece.load <= forest.site.capacity
  claim never panics
  claim lead_to_tree(shape, piece, result)

  price = forest.site.price(piece.load)
  var blocked = List<Blocked>()
  for handle in piece.handles {
    invariant lead_to_tree(shape, piece, blocked)

    for up in forest.site.neighbors[handle.node] {
      proof places.own_cost_fits(shape, piece.top, handle, up)
      if handle.turning_cost + up.charge.cost(price) > budget {
        if handle.turning_cost + forest.site.least_cost_from(handle.node, up, price) > budget {
          break
        }

        continue
      }

      if forest.members[up.node].is_attached and not places.fits(forest, piece, handle, up) {
        blocked.push(Blocked { handle, up })
      }
    }
  }

  blocked
}

// The nodes whose subtrees could be moved to free one of the links. The lightest come first, as
// they're the easiest to put elsewhere.
internal fn in_the_way_of(forest: Forest, piece: Piece, links: [Blocked]) -> List<Size> {
  spec shape = forest.shape
  proved require forest.is_sound() and is_piece(shape, piece) and lead_from(shape, piece, links)
  claim never panics
  claim terminates
  claim every node in result { is_in_tree(shape, node) }

  var nodes = holding_room(forest, piece, links)
  nodes.extend(clashing_nodes(forest, piece, links))
  prove every node in nodes { is_in_tree(shape, node) }
  nodes.sort_by(node => (forest.members[node].load, node))
  nodes.dedup()
  nodes
}

// The nodes whose subtrees hold a socket or a share of a branch that one of the links needs.
fn holding_room(forest: Forest, piece: Piece, links: [Blocked]) -> List<Size> {
  spec shape = forest.shape
  proved require forest.is_sound() and is_piece(shape, piece) and lead_from(shape, piece, links)
  claim never panics
  claim terminates
  claim every node in result { is_in_tree(shape, node) }

  // For each branch that's too heavy, the nodes in it that the piece could otherwise hang from.
  var full_branches = Map<Size, List<Size>>(), full_parents = Set<Size>()
  for link in links {
    invariant every node in full_parents { shape.has(node) and shape.is_attached(node) }
    invariant every top, parents in full_branches {
      shape.has(top) and shape.is_attached(top) and every node in parents { shape.has(node) }
    }

    parent = link.up.node
    proof forests.top_is_true(forest, parent)
    if not places.is_near_enough(forest, link.handle, parent) { continue }
    if forest.free_sockets(parent) <= 0 {
      full_parents.add(parent)
    } else if piece.load > places.spare_load(forest, parent) {
      full_branches.get_or_insert(forest.members[parent].top, []).push(parent)
    }
  }

  var found = List<Size>()
  for parent in full_parents {
    invariant every node in found { is_in_tree(shape, node) }

    proof forests.children_are_listed(forest, parent)
    found.extend(forest.members[parent].children)
  }

  for top, parents in full_branches {
    invariant every node in found { is_in_tree(shape, node) }

    // A subtree that has all of those nodes would take them with it.
    useless = above_all(forest, parents)
    found.extend(forest.subtree(top)[1..].filter(node => not useless.has(node)))
  }

  proof shapes.load_fits(shape, piece.top)
  prove every node in found { is_in_tree(shape, node) }
  found.filter(node => forest.members[node].load >= piece.load - places.spare_load(forest, node))
}

// For each link that only a clash rules out, a node whose own link it clashes with.
internal fn clashing_nodes(forest: Forest, piece: Piece, links: [Blocked]) -> List<Size> {
  spec shape = forest.shape
  proved require forest.is_sound() and lead_from(shape, piece, links)
  claim never panics
  claim terminates
  claim every node in result { is_in_tree(shape, node) }

  var found = List<Size>()
  for link in links {
    if not places.can_take(forest, piece, link.handle, link.up.node) { continue }
    node = forest.clashing_node(link.up.link) else continue
    if forest.members[node].is_attached { found.push(node) }
  }

  found
}

// The links that all of these nodes share on their way to the hub, each named by its lower end.
fn above_all(forest: Forest, nodes: [Size]) -> Set<Size> {
  spec shape = forest.shape
  proved require forest.is_sound() and every node in nodes { shape.has(node) }
  claim never panics
  claim terminates

  var fork = nodes.first() else return Set()
  var climbed = Set.of(forest.way_up(fork))
  for node in nodes {
    invariant shape.has(fork)

    var at = node
    while climbed.add(at) and forest.members[at].up is some(up) {
      invariant shape.has(at)
      decreases shape.level(at)

      at = up.node
    }

    if forest.members[at].depth < forest.members[fork].depth { fork = at }
  }

  Set.of(forest.way_up(fork))
}

// The subtrees that could carry the piece if they were cut from the tree. Each link's nearest come
// first, and a later link doesn't climb past those of an earlier one.
internal fn rides_for(forest: Forest, piece: Piece, links: [Blocked]) -> List<Ride> {
  spec shape = forest.shape
  proved require forest.is_sound() and is_piece(shape, piece) and lead_to_tree(shape, piece, links)
  claim never panics
  claim terminates
  claim are_rides(shape, piece.top, result)

  var rides = List<Ride>(), climbed = Set<Size>()
  for link in links {
    if not forest.is_clear(link.up.link) { continue }
    var carrier = link.up.node
    while not climbed.has(carrier) and forest.members[carrier].up is some(up) {
      invariant are_rides(shape, piece.top, rides)
      invariant shape.has(carrier) and shape.is_under(link.up.node, carrier)
      invariant carrier == link.up.node or shape.free_sockets(link.up.node) > 0
      decreases shape.level(carrier)

      proof {
        shapes.shares_its_root(shape, link.up.node, carrier)
        shapes.parent_is_above(shape, link.up.node, carrier)
        shapes.separate_loads_fit(shape, carrier, piece.top)
      }

      if forest.members[carrier].load + piece.load > forest.site.capacity { break }
      rides.push(Ride { link, carrier })

      // Cutting a node frees one of its own sockets, but none of those below it.
      if forest.free_sockets(link.up.node) <= 0 { break }
      climbed.add(carrier)
      carrier = up.node
    }
  }

  rides
}

// The cheapest place by one of the links that is no longer blocked.
internal fn cheapest_freed(forest: Forest, piece: Piece, links: [Blocked]) -> Place? {
  proved require forest.is_sound()
    and is_piece(forest.shape, piece)
    and lead_from(forest.shape, piece, links)
  claim never panics
  claim terminates
  claim if result is some(place) { places.is_place(forest.shape, piece.top, place) }

  var best: Place? = none, known = places.UpstreamCosts()
  for link in links {
    if not places.fits(forest, piece, link.handle, link.up) { continue }
    place = places.place_by(forest, piece.load, link.handle, link.up, edit known)
    if best is some(other) and other.cost <= place.cost { continue }
    best = place
  }

  best
}

pub spec fn lead_from(shape: Shape, piece: Piece, links: [Blocked]) -> Bool {
  every link in links {
    places.is_handle(shape, piece.top, link.handle)
      and places.is_link(shape, link.handle.node, link.up)
  }
}

pub spec fn lead_to_tree(shape: Shape, piece: Piece, links: [Blocked]) -> Bool {
  lead_from(shape, piece, links) and every link in links { shape.is_attached(link.up.node) }
}

pub spec fn are_rides(shape: Shape, top: Int, rides: [Ride]) -> Bool {
  every ride in rides { can_ride(shape, top, ride.link, ride.carrier) }
}

pub spec fn can_ride(shape: Shape, top: Int, link: Blocked, carrier: Int) -> Bool {
  places.is_handle(shape, top, link.handle)
    and places.is_link(shape, link.handle.node, link.up)
    and shape.is_clear(link.up.link)
    and is_in_tree(shape, carrier)
    and shape.is_under(link.up.node, carrier)
    and shape.load(carrier) + shape.load(top) <= shape.site.capacity
    and (carrier == link.up.node or shape.free_sockets(link.up.node) > 0)
}

pub spec fn is_in_tree(shape: Shape, node: Int) -> Bool {
  not shape.is_root(node) and shape.is_attached(node)
}
