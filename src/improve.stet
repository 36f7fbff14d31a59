// Lowers the cost of a tree by small changes that keep every limit and the number of nodes.

import ./exchange { has_saved }
import ./forest { Forest }
import ./shape as shapes
import ./shuffle { Shuffle }

// A move replaces one link, and hangs its subtree by any of its nodes. A swap replaces a second
// link too, to make room for the first subtree.
table Change | other_links: Int {
  move       | 0
  swap       | 1
}

// How many subtrees a swap tries in each way, starting with the lightest or the nearest. A try
// walks a branch, so trying them all at every node would take the cube of the branch's size.
const swap_breadth = 64

// Under a depth limit, one link may have as many subtrees to ride with as the limit allows, and
// those would crowd out the other links'. If the limit is no more than this, a swap tries twice as
// many. Longer chains make each try too slow for that.
const shallow_depth = 64

// Changes the tree until no change lowers its cost. Swaps take longer to find, so they wait until
// there are no moves or exchanges left.
internal fn improve(edit forest: Forest) {
  proved require forest.is_sound() and forest.shape.is_settled()
  claim never panics except ["deep recursion"]
  claim terminates
  claim has_saved(old forest, forest, forest.cost < old forest.cost)
  claim exchange.has_none_left(forest.shape)

  loop {
    decreases forest.cost

    proof shapes.cost_fits(forest.shape, 0, 0)
    if sweep(edit forest, :move) or exchange.exchange(edit forest) { continue }
    if not sweep(edit forest, :swap) { return }
  }
}

// Tries a change at each link of the tree, and returns whether any was made.
fn sweep(edit forest: Forest, change: Change) -> Bool {
  proved require forest.is_sound() and forest.shape.is_settled()
  claim never panics except ["deep recursion"]
  claim terminates
  claim has_saved(old forest, forest, result)

  before = forest.cost
  breadth = if forest.site.deepest <= shallow_depth { 2 * swap_breadth } else { swap_breadth }
  for node in 0..forest.members.size {
    invariant has_saved(old forest, forest, forest.cost < before)

    if forest.members[node].up is none { continue }
    prove forest.shape.root(node) != node and forest.shape.is_attached(node)
    proof {
      shapes.cost_fits(forest.shape, 0, 0)
      shapes.cut_keeps_limits(forest.shape, node)
    }

    var shuffle = Shuffle(forest.cost - 1, breadth)
    checkpoint = forest.checkpoint()
    spec whole = forest.shape
    forest.cut(node)
    if shuffle.settle(edit forest, node, change.other_links) {
      proof shapes.same_nodes_same_count(whole, forest.shape)
      forest.commit()
    } else {
      forest.undo_to(checkpoint)
    }
  }

  forest.cost < before
}
