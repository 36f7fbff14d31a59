// Gives up a few nodes where that lets in more, as when a short spur has taken the one socket that
// leads to the rest of a field.

import ./attaching { has_attached }
import ./forest as forests { Forest }
import ./growth
import ./obstacles
import ./places
import ./pruning
import ./shape as shapes
import ./site { Neighbor, Site }

// Each loose node tries this many of the lightest subtrees in its way, and none that has more than
// most_given_up nodes. So a trade that fails is quick, however long the branches are. A subtree
// that only a clash puts in the way may be of any size, as no other stage would give it up.
const breadth = 16
const most_given_up = 64

// Trades until none would gain a node, and returns whether any did.
internal fn trade(edit forest: Forest) -> Bool {
  spec start = old forest.shape
  proved require forest.is_sound() and start.is_settled()
  claim never panics
  claim terminates
  claim growth.has_grown_or_stayed(start, forest, result)

  var has_gained = false
  while sweep(edit forest) {
    decreases forest.shape.loose_count()

    growth.grow(edit forest)
    has_gained = true
  }

  has_gained
}

// Tries each loose node, and returns whether any was let in.
fn sweep(edit forest: Forest) -> Bool {
  spec start = old forest.shape
  proved require forest.is_sound() and start.is_settled()
  claim never panics
  claim terminates
  claim growth.has_grown_or_stayed(start, forest, result)

  var has_gained = false
  for node in 0..forest.members.size {
    if not forest.members[node].is_attached and let_in(edit forest, node) { has_gained = true }
  }

  has_gained
}

// Makes the first trade for this node that gains, and returns whether there was one.
fn let_in(edit forest: Forest, node: Size) -> Bool {
  spec start = old forest.shape
  proved require forest.is_sound() and start.is_settled()
  proved require start.has(node) and not start.is_attached(node)
  claim never panics
  claim terminates
  claim growth.has_grown_or_stayed(start, forest, result)

  proof shapes.loose_node_is_alone(start, node)
  piece = places.piece_at(forest, node)
  if piece.load > forest.site.capacity { return false }
  links = obstacles.blocked_links(forest, piece, Int.max_value())
  clashing = obstacles.clashing_nodes(forest, piece, links)
  checkpoint = forest.checkpoint()
  for obstacle in obstacles.in_the_way_of(forest, piece, links).first_items(breadth) {
    invariant forest.is_sound()
      and identical(forest.shape, start)
      and identical(forest.history, old forest.history)

    given_up = forest.subtree(obstacle)
    if given_up.size > most_given_up and not clashing.has(obstacle) { continue }
    pruning.take_apart(edit forest, given_up)
    if spread_from(edit forest, node) > given_up.size {
      forest.commit()
      return true
    }

    forest.undo_to(checkpoint)
  }

  false
}

// Attaches a loose node if it fits, and then all that fit behind it. Returns how many that is.
fn spread_from(edit forest: Forest, first: Size) -> Size {
  spec start = old forest.shape
  proved require forest.is_sound() and start.is_settled()
  proved require start.has(first) and not start.is_attached(first)
  claim never panics
  claim terminates
  claim has_attached(old forest, forest, result)

  proof shapes.loose_node_is_alone(start, first)
  up = growth.roomiest_link(forest, first) else return 0
  attaching.attach(edit forest, first, up)

  var queue: List<Size> = [first], next = 0
  while next < queue.size {
    invariant has_attached(old forest, forest, queue.size)
      and 0 <= next <= queue.size
      and every node in queue { start.has(node) }
    decreases start.loose_count() - next

    parent = queue[next]
    for down in ways_on(forest, parent) {
      invariant has_attached(old forest, forest, queue.size)
        and 0 <= next < queue.size
        and every node in queue { start.has(node) }

      back = Neighbor { ..down, node: parent }
      if attaching.attach_if_it_fits(edit forest, down.node, back) { queue.push(down.node) }
    }

    next += 1
  }

  queue.size
}

// The links from a node to loose nodes that fit there. Those that lead nowhere come last, so that
// they only get the sockets that are left over.
fn ways_on(forest: Forest, parent: Size) -> List<Neighbor> {
  proved require forest.is_sound() and forest.shape.is_tidy() and forest.shape.has(parent)
  claim never panics
  claim every down in result { places.is_link(forest.shape, parent, down) }

  site = forest.site
  site.neighbors[parent]
    .filter(down => places.fits_alone(forest, down.node, Neighbor { ..down, node: parent }))
    .sorted_by(down => leads_nowhere(site, down.node))
}

// Whether a node has no socket to go on by, or no link but the one that it's reached by.
fn leads_nowhere(site: Site, node: Size) -> Bool {
  proved require node < site.node_count()

  site.is_dead_end(node) or site.neighbors[node].size < 2
}
