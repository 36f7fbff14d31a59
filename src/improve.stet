// Lowers the cost of a tree by small changes that keep every limit and every attached node.

import ./forest { Forest }
import ./obstacles
import ./places { Piece }

type Change = move | swap

// Changes the tree until no change lowers its cost. Swaps take longer to find, so they wait until
// there are no moves left.
pub fn improve(edit forest: Forest) {
  while sweep(edit forest, :move) or sweep(edit forest, :swap) {}
}

// Tries a change at each link of the tree, and returns whether any was made.
fn sweep(edit forest: Forest, change: Change) -> Bool {
  before = forest.cost
  for node in 0..forest.members.size {
    if forest.members[node].up is none { continue }
    (ceiling, checkpoint) = (forest.cost - 1, forest.checkpoint())
    forest.cut(node)
    piece = places.piece_at(forest, node)
    is_cheaper = match change {
      :move => places.hang_cheapest(edit forest, piece, ceiling)
      :swap => hang_by_swapping(edit forest, piece, ceiling)
    }

    if is_cheaper { forest.commit() } else { forest.undo_to(checkpoint) }
  }

  forest.cost < before
}

// Cuts a second link to make room for the piece, and hangs what that cut loose somewhere else,
// which may be the place that the piece has left. Returns false if no such swap keeps the cost
// within the ceiling.
fn hang_by_swapping(edit forest: Forest, piece: Piece, ceiling: Int) -> Bool {
  checkpoint = forest.checkpoint()
  for obstacle in obstacles.in_the_way_of(forest, piece, ceiling - forest.cost) {
    forest.cut(obstacle)
    if places.hang_cheapest(edit forest, piece, ceiling) {
      displaced = places.piece_at(forest, obstacle)
      if places.hang_cheapest(edit forest, displaced, ceiling) { return true }
    }

    forest.undo_to(checkpoint)
  }

  false
}
