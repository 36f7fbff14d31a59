// Lowers the cost of a tree by small changes that keep every limit and every attached node.

import ./forest { Forest }
import ./shuffle { Shuffle }

// A move replaces one link, and hangs its subtree by any of its nodes. A swap replaces a second
// link too, to make room for the first subtree.
table Change | other_links: Int {
  move       | 0
  swap       | 1
}

// Changes the tree until no change lowers its cost. Swaps take longer to find, so they wait until
// there are no moves left.
pub fn improve(edit forest: Forest) {
  while sweep(edit forest, :move) or sweep(edit forest, :swap) {}
}

// Tries a change at each link of the tree, and returns whether any was made.
fn sweep(edit forest: Forest, change: Change) -> Bool {
  before = forest.cost
  for node in 0..forest.members.size {
    if forest.members[node].up is none { continue }
    var shuffle = Shuffle(forest.cost - 1)
    checkpoint = forest.checkpoint()
    forest.cut(node)
    if shuffle.settle(edit forest, node, change.other_links) {
      forest.commit()
    } else {
      forest.undo_to(checkpoint)
    }
  }

  forest.cost < before
}
