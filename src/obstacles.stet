// Finds the subtrees that stand between a loose piece and the places that it would like.

import ./forest { Forest }
import ./places { Piece }

// The nodes whose subtrees hold a socket or a share of a branch that the piece needs, for a place
// that might be within the budget. The lightest come first, as they're the easiest to put
// elsewhere.
pub fn in_the_way_of(forest: Forest, piece: Piece, budget: Int) -> List<Size> {
  if piece.load > forest.site.capacity { return [] }
  price = forest.site.price(piece.load)
  var full_parents = Set<Size>(), full_branches = Set<Size>()
  for handle in piece.handles {
    for up in forest.site.neighbors[handle.node] {
      if handle.turning_cost + up.length * price > budget { break }
      if not places.is_near_enough(forest, handle, up.node) { continue }

      if forest.free_sockets(up.node) <= 0 {
        full_parents.add(up.node)
      } else if piece.load > places.spare_load(forest, up.node) {
        full_branches.add(forest.members[up.node].top)
      }
    }
  }

  var found = List<Size>()
  for parent in full_parents { found.extend(forest.members[parent].children) }
  for top in full_branches { found.extend(forest.subtree(top)[1..]) }
  found.retain(node => frees_enough_load(forest, node, piece.load))
  found.sort_by(node => (forest.members[node].load, node))
  found.dedup()
  found
}

fn frees_enough_load(forest: Forest, node: Size, wanted: Int) -> Bool {
  forest.members[node].load >= wanted - places.spare_load(forest, node)
}
