// Hangs a loose piece by moving other subtrees aside, each of which may move another in turn.

part proofs/shuffle_facts

import ./forest { Forest }
import ./obstacles { Blocked }
import ./places { Piece }
import ./shape as shapes { Shape }

// How many subtrees one call may move. Each takes two frames of the stack, which this limits.
pub type Moves = Int where 0 <= it <= 16

pub type Shuffle {
  // The most that the forest may cost once everything is hung again.
  pub readonly ceiling: Int,
  // How many subtrees a piece may try to displace, and how many it may try to ride with.
  breadth: Size,
  // The most moves that were left when each subtree was moved, even if that was undone. It's only
  // moved again with more, which keeps the search from growing exponentially.
  tried: Map<Size, Int> = Map(),
}

pub fn Shuffle.new(ceiling: Int, breadth: Size) -> Shuffle { Shuffle { ceiling, breadth } }

// Hangs a loose piece with every limit kept, moving up to `moves` other subtrees to do so. If it
// can't, it returns false and leaves the forest as it was.
internal fn Shuffle.settle(edit self, edit forest: Forest, top: Size, moves: Moves) -> Bool {
  proved require is_ready(forest, top) and @ceiling >= -1
  claim never panics except ["deep recursion"]
  claim terminates
  claim has_ended_well(old forest, forest, top, old @ceiling, result) and @ceiling == old @ceiling
  decreases 2 * moves + 1

  proof shapes.cost_fits(forest.shape, 0, 0)
  piece = places.piece_at(forest, top)
  budget = @ceiling - forest.cost
  if places.cheapest_place(forest, piece, budget) is some(place) {
    proof places.what_attaching_does(forest.shape, place.node, place.up)
    forest.hang(place.node, place.up)
    return true
  }

  if moves <= 0 or piece.load > forest.site.capacity { return false }
  links = obstacles.blocked_links(forest, piece, budget)
  @displace(edit forest, piece, links, moves) or @ride_along(edit forest, piece, links, moves)
}

// Takes the place of another subtree, and settles that one.
fn Shuffle.displace(
  edit self,
  edit forest: Forest,
  piece: Piece,
  links: [Blocked],
  moves: Moves,
) -> Bool {
  spec start = old forest.shape
  proved require is_ready(forest, piece.top) and @ceiling >= -1 and moves > 0
  proved require places.is_piece(start, piece) and obstacles.lead_to_tree(start, piece, links)
  claim never panics except ["deep recursion"]
  claim terminates
  claim has_ended_well(old forest, forest, piece.top, old @ceiling, result)
    and @ceiling == old @ceiling
  decreases 2 * moves

  checkpoint = forest.checkpoint()
  for obstacle in obstacles.in_the_way_of(forest, piece, links).first_items(@breadth) {
    invariant is_unchanged(old forest, forest) and @ceiling == old @ceiling

    if @has_tried(obstacle, moves) { continue }
    proof piece_outlasts_cut(start, piece, links, obstacle)
    forest.cut(obstacle)

    // Any other place might be cheaper for now, but the piece could have had that without the cut.
    if obstacles.cheapest_freed(forest, piece, links) is some(place) {
      proof displacing_leaves_one_piece(start, piece.top, obstacle, place)
      forest.hang(place.node, place.up)
      @tried[obstacle] = moves
      if @settle(edit forest, obstacle, moves - 1) { return true }
    }

    forest.undo_to(checkpoint)
  }

  false
}

// Joins the subtree of a neighbor, and settles the two together. That helps if the neighbor is too
// deep, or if its branch is full.
fn Shuffle.ride_along(
  edit self,
  edit forest: Forest,
  piece: Piece,
  links: [Blocked],
  moves: Moves,
) -> Bool {
  spec start = old forest.shape
  proved require is_ready(forest, piece.top) and @ceiling >= -1 and moves > 0
  proved require places.is_piece(start, piece) and obstacles.lead_to_tree(start, piece, links)
  claim never panics except ["deep recursion"]
  claim terminates
  claim has_ended_well(old forest, forest, piece.top, old @ceiling, result)
    and @ceiling == old @ceiling
  decreases 2 * moves

  checkpoint = forest.checkpoint()
  for ride in obstacles.rides_for(forest, piece, links).first_items(@breadth) {
    invariant is_unchanged(old forest, forest) and @ceiling == old @ceiling

    if @has_tried(ride.carrier, moves) { continue }
    @tried[ride.carrier] = moves
    proof riding_leaves_one_piece(start, piece.top, ride.carrier, ride.link)
    forest.cut(ride.carrier)
    forest.hang(ride.link.handle.node, ride.link.up)
    if @settle(edit forest, ride.carrier, moves - 1) { return true }
    forest.undo_to(checkpoint)
  }

  false
}

fn Shuffle.has_tried(self, top: Size, moves: Moves) -> Bool {
  @tried.get(top) is some(moves_then) and moves_then >= moves
}
