// Hangs a loose piece by moving other subtrees aside, each of which may move another in turn.

import ./forest { Forest }
import ./obstacles { Blocked }
import ./places { Piece }

pub type Shuffle {
  // The most that the forest may cost once everything is hung again.
  ceiling: Int,
  // The most moves that were left when each subtree was moved, even if that was undone. It's only
  // moved again with more, which keeps the search from growing exponentially.
  tried: Map<Size, Int> = Map(),
}

pub fn Shuffle.new(ceiling: Int) -> Shuffle { Shuffle { ceiling } }

// Hangs a loose piece with every limit kept, moving up to `moves` other subtrees to do so. If it
// can't, it returns false and leaves the forest as it was.
pub fn Shuffle.settle(edit self, edit forest: Forest, top: Size, moves: Int) -> Bool {
  piece = places.piece_at(forest, top)
  budget = @ceiling - forest.cost
  if places.cheapest_place(forest, piece, budget) is some(place) {
    forest.hang(place.node, place.up)
    return true
  }

  if moves <= 0 or piece.load > forest.site.capacity { return false }
  links = obstacles.blocked_links(forest, piece, budget)

  // allow(may-not-terminate): each level has one move fewer, and callers start with only a few.
  @displace(edit forest, piece, links, moves) or @ride_along(edit forest, piece, links, moves)
}

// Takes the place of another subtree, and settles that one.
fn Shuffle.displace(
  edit self,
  edit forest: Forest,
  piece: Piece,
  links: [Blocked],
  moves: Int,
) -> Bool {
  checkpoint = forest.checkpoint()
  for obstacle in obstacles.in_the_way_of(forest, piece, links) {
    if @has_tried(obstacle, moves) { continue }
    forest.cut(obstacle)

    // Any other place might be cheaper for now, but the piece could have had that without the cut.
    if obstacles.cheapest_freed(forest, piece, links) is some(place) {
      forest.hang(place.node, place.up)
      @tried[obstacle] = moves
      if @settle(edit forest, obstacle, moves - 1) { return true }
    }

    forest.undo_to(checkpoint)
  }

  false
}

// Joins the subtree of a neighbor, and settles the two together. That helps if the neighbor is too
// deep, or if its branch is full.
fn Shuffle.ride_along(
  edit self,
  edit forest: Forest,
  piece: Piece,
  links: [Blocked],
  moves: Int,
) -> Bool {
  checkpoint = forest.checkpoint()
  for link in links {
    for carrier in forest.way_up(link.up.node) {
      if forest.members[carrier].load + piece.load > forest.site.capacity { break }
      if @has_tried(carrier, moves) { continue }
      forest.cut(carrier)
      if forest.free_sockets(link.up.node) > 0 {
        @tried[carrier] = moves
        forest.hang(link.handle.node, link.up)
        if @settle(edit forest, carrier, moves - 1) { return true }
      }

      forest.undo_to(checkpoint)
    }
  }

  false
}

fn Shuffle.has_tried(self, top: Size, moves: Int) -> Bool {
  @tried.get(top) is some(moves_then) and moves_then >= moves
}
