// Lowers the cost of a tree by small changes that keep every limit and every attached node.

import ./forest { Forest }
import ./places

// Changes the tree until no change lowers its cost.
pub fn improve(edit forest: Forest) {
  while sweep(edit forest) {}
}

// Tries a change at each link of the tree, and returns whether any was made.
fn sweep(edit forest: Forest) -> Bool {
  before = forest.cost
  for node in 0..forest.members.size {
    if forest.members[node].up is not none { move_subtree(edit forest, node) }
  }

  forest.cost < before
}

// Replaces a node's link with the cheapest that joins any node of its subtree to the rest.
fn move_subtree(edit forest: Forest, node: Size) {
  (cost, checkpoint) = (forest.cost, forest.checkpoint())
  forest.cut(node)
  piece = places.piece_at(forest, node)
  if places.hang_cheapest(edit forest, piece, cost - 1) {
    forest.commit()
  } else {
    forest.undo_to(checkpoint)
  }
}
