// Runs the stages of one search in order.

import ./bumping
import ./exchange
import ./forest { Forest }
import ./growth
import ./improve
import ./lookahead
import ./rebuild
import ./repack
import ./room
import ./savings
import ./trade

// Rebuilding a repacked tree gets about this many tries, so that it's quick even for a large one.
const tries_to_straighten = 20_000

// One whole search, from a forest with no links.
internal fn run(edit forest: Forest) {
  proved require is_unlinked(forest)
  claim never panics except ["deep recursion"]
  claim terminates
  claim is_finished(forest) and identical(forest.site, old forest.site)

  savings.build_star(edit forest)

  // A node with no link to the hub has the most to save, so it's placed before any merge.
  growth.grow(edit forest)
  savings.merge_branches(edit forest)
  fill(edit forest)

  // This takes the longest, and it's only with clashes that the other stages need it.
  if forest.site.clash_count > 0 { rebuild.rebuild(edit forest) }

  // A repacked tree wanders too much for moves and swaps to straighten it.
  if repack.repack(edit forest) {
    rounds = min(rebuild.full_rounds, tries_to_straighten / forest.members.size)
    rebuild.rebuild(edit forest, rounds)
  }

  finish(edit forest)
}

// Attaches as many nodes as it can, whatever that costs.
internal fn fill(edit forest: Forest) {
  proved require forest.is_sound() and forest.shape.is_settled()
  claim never panics except ["deep recursion"]
  claim terminates
  claim growth.has_grown(old forest.shape, forest)

  // Making room gives up no node, so it comes first. Either of the others may open up more for it.
  loop {
    decreases forest.shape.loose_count()

    room.attach_the_rest(edit forest)
    if not trade.trade(edit forest) and not lookahead.look_ahead(edit forest) { break }
  }

  // Bumping disturbs the tree the most, so it's only for the nodes that nothing else could place.
  bumping.bump_in_the_rest(edit forest)
}

// Lowers the cost as far as it can, and attaches any nodes that then fit.
internal fn finish(edit forest: Forest) {
  proved require forest.is_sound() and forest.shape.is_settled()
  claim never panics except ["deep recursion"]
  claim terminates
  claim is_finished(forest) and identical(forest.site, old forest.site)

  // A cheaper tree may have room where the last one had none.
  loop {
    decreases forest.shape.loose_count()

    improve.improve(edit forest)
    if not growth.grow(edit forest) and not trade.trade(edit forest) { break }
  }
}

pub spec fn is_unlinked(forest: Forest) -> Bool {
  forest.is_sound()
    and forest.shape.is_within_limits()
    and every node in 0..forest.shape.size() { forest.shape.is_root(node) }
}

// Whether the tree keeps every limit, has room for no other node, and has no exchange left.
pub spec fn is_finished(forest: Forest) -> Bool {
  shape = forest.shape
  forest.is_sound()
    and shape.is_settled()
    and growth.has_no_room_left(shape)
    and exchange.has_none_left(shape)
}
