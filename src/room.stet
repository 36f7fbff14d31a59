// Makes room for nodes that fit nowhere, by moving other subtrees aside. Those may move others in
// turn, so spare capacity can be passed along from a branch that's far away.

import ./forest { Forest }
import ./growth
import ./obstacles
import ./places { Piece }

// How many subtrees may be moved for one node. Short chains are tried first, as they're quicker to
// find and disturb the tree less.
const chain_lengths = [1, 2, 4, 8, 16]

// Attaches what it can, whatever that costs, and never detaches a node. Every loose piece has to be
// a single node.
pub fn attach_the_rest(edit forest: Forest) {
  growth.grow(edit forest)
  for length in chain_lengths {
    while sweep(edit forest, length) { growth.grow(edit forest) }
  }
}

// Tries each loose node, and returns whether any was attached.
fn sweep(edit forest: Forest, chain_length: Int) -> Bool {
  var tried = List.filled(forest.members.size, 0), has_attached = false
  for node in 0..forest.members.size {
    if forest.members[node].is_attached { continue }
    if settle(edit forest, node, chain_length, edit tried) { has_attached = true }
    forest.commit()
  }

  has_attached
}

// Hangs a loose piece, moving up to `moves` other subtrees to do so, or else returns false and
// changes nothing.
//
// `tried` has the most moves that were left when each subtree was moved in this sweep. It's only
// moved again with more, which keeps the search from growing exponentially.
fn settle(edit forest: Forest, top: Size, moves: Int, edit tried: [Int]) -> Bool {
  piece = places.piece_at(forest, top)
  if places.hang_cheapest(edit forest, piece, Int.max_value()) { return true }

  // allow(may-not-terminate): each level has one move fewer, and the first has at most 16.
  moves > 0
    and (displace(edit forest, piece, moves, edit tried)
      or ride_along(edit forest, piece, moves, edit tried))
}

// Takes the place of another subtree, and settles that one.
fn displace(edit forest: Forest, piece: Piece, moves: Int, edit tried: [Int]) -> Bool {
  checkpoint = forest.checkpoint()
  for obstacle in obstacles.in_the_way_of(forest, piece, Int.max_value()) {
    if tried[obstacle] >= moves { continue }
    forest.cut(obstacle)
    if places.hang_cheapest(edit forest, piece, Int.max_value()) {
      tried[obstacle] = moves
      if settle(edit forest, obstacle, moves - 1, edit tried) { return true }
    }

    forest.undo_to(checkpoint)
  }

  false
}

// Joins the subtree of a neighbor, and settles the two together. That helps if the neighbor is too
// deep, or if it's the only one and its branch is full.
fn ride_along(edit forest: Forest, piece: Piece, moves: Int, edit tried: [Int]) -> Bool {
  checkpoint = forest.checkpoint()
  for handle in piece.handles {
    for up in copy forest.site.neighbors[handle.node] {
      if not forest.members[up.node].is_attached { continue }
      for carrier in forest.way_up(up.node) {
        if forest.members[carrier].load + piece.load > forest.site.capacity { break }
        if tried[carrier] >= moves { continue }
        forest.cut(carrier)
        if forest.free_sockets(up.node) > 0 {
          tried[carrier] = moves
          forest.hang(handle.node, up)
          if settle(edit forest, carrier, moves - 1, edit tried) { return true }
        }

        forest.undo_to(checkpoint)
      }
    }
  }

  false
}
