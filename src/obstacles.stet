// Finds what stands between a loose piece and the places that it would like.

import ./forest { Forest }
import ./places { Handle, Piece, Place }
import ./site { Neighbor }

// A link from a piece to the tree that a limit rules out.
pub data Blocked { handle: Handle, up: Neighbor }

// The blocked links that might be within the budget. Some cable has to be able to carry the piece.
pub fn blocked_links(forest: Forest, piece: Piece, budget: Int) -> List<Blocked> {
  price = forest.site.price(piece.load)
  var blocked = List<Blocked>()
  for handle in piece.handles {
    for up in forest.site.neighbors[handle.node] {
      if handle.turning_cost + up.length * price > budget { break }
      if forest.members[up.node].is_attached and not places.fits(forest, piece, handle, up.node) {
        blocked.push(Blocked { handle, up })
      }
    }
  }

  blocked
}

// The nodes whose subtrees hold a socket or a share of a branch that one of the links needs. The
// lightest come first, as they're the easiest to put elsewhere.
pub fn in_the_way_of(forest: Forest, piece: Piece, links: [Blocked]) -> List<Size> {
  var full_parents = Set<Size>(), full_branches = Set<Size>()
  for link in links {
    parent = link.up.node
    if not places.is_near_enough(forest, link.handle, parent) { continue }
    if forest.free_sockets(parent) <= 0 {
      full_parents.add(parent)
    } else {
      full_branches.add(forest.members[parent].top)
    }
  }

  var found = List<Size>()
  for parent in full_parents { found.extend(forest.members[parent].children) }
  for top in full_branches { found.extend(forest.subtree(top)[1..]) }
  found.retain(node => forest.members[node].load >= piece.load - places.spare_load(forest, node))
  found.sort_by(node => (forest.members[node].load, node))
  found.dedup()
  found
}

// The cheapest place by one of the links that is no longer blocked.
pub fn cheapest_freed(forest: Forest, piece: Piece, links: [Blocked]) -> Place? {
  var best: Place? = none
  for link in links {
    if not places.fits(forest, piece, link.handle, link.up.node) { continue }
    place = places.place_by(forest, piece, link.handle, link.up)
    if best is some(other) and other.cost <= place.cost { continue }
    best = place
  }

  best
}
