// Builds the links that are quoted at 0, as cables that are already laid are. The search takes any
// link until the tree is full, and can't always find its way back to these.

part proofs/laid_facts

import ../branchtree { Quotes, Tree }
import ./attaching { has_attached }
import ./exchange
import ./forest { Forest }
import ./places
import ./rules
import ./shape as shapes { Shape, link_cost }
import ./site { Neighbor, stands_for }
import ./stages { is_finished, is_unlinked }

// Connects every node by the links that are quoted at 0, or else leaves the forest as it was.
internal fn is_already_laid(edit forest: Forest, quotes: Quotes) -> Bool {
  proved require is_unlinked(forest) and identical(forest.site.quotes, quotes)
  claim never panics
  claim terminates
  claim identical(forest.site, old forest.site)
  claim if result {
    is_finished(forest)
      and forest.cost == 0
      and every node in 0..forest.shape.size() { forest.shape.is_attached(node) }
  } else {
    is_unlinked(forest) and every tree: Tree { not is_laid_on(forest.shape, tree) }
  }

  checkpoint = forest.checkpoint()
  lay(edit forest, quotes)
  if forest.is_full() {
    proof free_shape_costs_nothing(forest.shape)
    return true
  }

  prove every tree: Tree { not is_laid_on(forest.shape, tree) } by {
    if is_laid_on(forest.shape, tree) { laid_tree_is_attached(forest.shape, tree) }
  }

  forest.undo_to(checkpoint)
  false
}

// Attaches every node that those links can lead to, within the limits. It can all be undone.
fn lay(edit forest: Forest, quotes: Quotes) {
  proved require is_laying(forest, quotes)
  claim never panics
  claim terminates
  claim is_laying(forest, quotes) and identical(forest.site, old forest.site)
  claim forest.follows(old forest)
    and every node in 0..forest.shape.size() { leads_no_further(forest.shape, node) }

  while sweep(edit forest, quotes) {
    decreases forest.shape.loose_count()
  }
}

// Goes on from each node, and from each that it attaches. Returns whether there were any.
fn sweep(edit forest: Forest, quotes: Quotes) -> Bool {
  spec start = old forest.shape
  proved require is_laying(forest, quotes)
  claim never panics
  claim terminates
  claim is_laying(forest, quotes) and identical(forest.site, old forest.site)
  claim forest.follows(old forest)
    and if result {
      forest.shape.loose_count() < start.loose_count()
    } else {
      every node in 0..start.size() { leads_no_further(forest.shape, node) }
    }

  count = forest.members.size
  var queue = List.filled_by(count, node => Size(node)), next = 0
  while next < queue.size {
    invariant is_laying(forest, quotes) and has_attached(old forest, forest, queue.size - count)
    invariant 0 <= next <= queue.size and every node in queue { start.has(node) }
    invariant if queue.size == count {
      identical(forest.shape, start) and every node in 0..next { leads_no_further(start, node) }
    }

    decreases count + start.loose_count() - next

    queue.append(go_on_from(edit forest, queue[next], quotes))
    next += 1
  }

  queue.size > count
}

// Returns the nodes that it has hung from this one.
fn go_on_from(edit forest: Forest, parent: Size, quotes: Quotes) -> List<Size> {
  spec start = old forest.shape
  proved require is_laying(forest, quotes) and start.has(parent)
  claim never panics
  claim terminates
  claim is_laying(forest, quotes) and has_attached(old forest, forest, result.size)
  claim every node in result { start.has(node) }
  claim if result.size == 0 {
    identical(forest.shape, start) and leads_no_further(start, parent)
  }

  var children = List<Size>()
  if not forest.members[parent].is_attached { return children }
  for at in 0..forest.site.neighbors[parent].size {
    invariant is_laying(forest, quotes) and has_attached(old forest, forest, children.size)
    invariant if children.size == 0 {
      identical(forest.shape, start)
        and every down in start.site.neighbors[parent][..at] { not leads_on(start, parent, down) }
    }

    down = forest.site.neighbors[parent][at]
    up = Neighbor { ..down, node: parent }
    if quotes.get(up.link) != 0 { continue }
    spec before = forest.shape
    if attaching.attach_if_it_fits(edit forest, down.node, up) {
      proof free_link_keeps_it_free(before, down.node, up)
      children.push(down.node)
    }
  }

  children
}

spec fn is_laying(forest: Forest, quotes: Quotes) -> Bool {
  forest.is_sound()
    and forest.shape.is_settled()
    and is_free(forest.shape)
    and identical(forest.site.quotes, quotes)
}

// Whether every link in use is quoted at 0.
spec fn is_free(shape: Shape) -> Bool {
  opaque

  every node in 0..shape.size() {
    shape.is_root(node) or shape.site.quotes.get(shape.at(node).link) == 0
  }
}

spec fn leads_no_further(shape: Shape, parent: Int) -> Bool {
  opaque

  not shape.has(parent)
    or every down in shape.site.neighbors[parent] { not leads_on(shape, parent, down) }
}

// Whether a link is quoted at 0, and could attach the node at its far end.
spec fn leads_on(shape: Shape, parent: Int, down: Neighbor) -> Bool {
  shape.has(parent)
    and shape.site.quotes.get(down.link) == 0
    and places.has_place_alone(shape, down.node, Neighbor { ..down, node: Size(parent) })
}

proof fn free_link_keeps_it_free(shape: Shape, node: Size, up: Neighbor) {
  require shape.is_settled(), is_free(shape), shape.site.quotes.get(up.link) == 0
  require places.is_link(shape, node, up), places.has_place_alone(shape, node, up)
  claim shape.is_alone(node) and places.is_way_in(shape, node, node, up)
  claim is_free(shape.hung(node, up.node, up.link, up.charge))

  places.alone_has_a_way_in(shape, node, up)
}
