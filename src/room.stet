// Makes room for nodes that fit nowhere, by moving other subtrees aside. Those may move others in
// turn, so spare capacity can be passed along from a branch that's far away.

import ./forest { Forest }
import ./growth
import ./shape as shapes
import ./shuffle { Moves, Shuffle }

// How many subtrees may be moved for one node. Short chains are tried first, as they're quicker to
// find and disturb the tree less.
const chain_lengths: [Moves; 5] = [1, 2, 4, 8, 16]

// Attaches what it can, whatever that costs, and never detaches a node.
internal fn attach_the_rest(edit forest: Forest) {
  proved require forest.is_sound() and forest.shape.is_settled()
  claim never panics except ["deep recursion"]
  claim terminates
  claim growth.has_grown(old forest.shape, forest)

  growth.grow(edit forest)
  for length in chain_lengths {
    while sweep(edit forest, length) {
      invariant growth.has_grown(old forest.shape, forest)
      decreases forest.shape.loose_count()

      growth.grow(edit forest)
    }
  }
}

// Tries each loose node, and returns whether any was attached.
fn sweep(edit forest: Forest, chain_length: Moves) -> Bool {
  spec start = old forest.shape
  proved require forest.is_sound() and forest.shape.is_settled()
  claim never panics except ["deep recursion"]
  claim terminates
  claim growth.has_grown(start, forest)
    and result == (forest.shape.loose_count() < start.loose_count())

  // The nodes share one Shuffle, so that a move that fails is only tried once. So it can afford to
  // try every subtree.
  var shuffle = Shuffle(Int.max_value(), forest.members.size), has_attached = false
  for node in 0..forest.members.size {
    invariant growth.has_grown(start, forest) and shuffle.ceiling >= 0

    if forest.members[node].is_attached { continue }
    spec before = forest.shape
    proof shapes.loose_node_is_alone(before, node)
    if shuffle.settle(edit forest, node, chain_length) {
      proof shapes.one_node_fewer_is_loose(before, node, forest.shape)
      has_attached = true
    }

    forest.commit()
  }

  has_attached
}
