// Makes room for nodes that fit nowhere, by moving other subtrees aside. Those may move others in
// turn, so spare capacity can be passed along from a branch that's far away.

import ./forest { Forest }
import ./growth
import ./shuffle { Shuffle }

// How many subtrees may be moved for one node. Short chains are tried first, as they're quicker to
// find and disturb the tree less.
const chain_lengths = [1, 2, 4, 8, 16]

// Attaches what it can, whatever that costs, and never detaches a node. Every loose piece has to be
// a single node.
pub fn attach_the_rest(edit forest: Forest) {
  growth.grow(edit forest)
  for length in chain_lengths {
    while sweep(edit forest, length) { growth.grow(edit forest) }
  }
}

// Tries each loose node, and returns whether any was attached.
fn sweep(edit forest: Forest, chain_length: Int) -> Bool {
  // The nodes share one Shuffle, so that a dead end is only explored once.
  var shuffle = Shuffle(Int.max_value()), has_attached = false
  for node in 0..forest.members.size {
    if forest.members[node].is_attached { continue }
    if shuffle.settle(edit forest, node, chain_length) { has_attached = true }
    forest.commit()
  }

  has_attached
}
