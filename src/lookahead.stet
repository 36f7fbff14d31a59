// Gives each node's sockets to the links that lead to the most nodes, however far ahead those are.
// If the offered links have no cycle, and no load limit or clash binds, no tree has more nodes than
// this one.

import ./attaching { has_attached }
import ./forest { Forest }
import ./growth
import ./places
import ./pruning
import ./shape { Shape }
import ./site { Neighbor }

// A node, and the links to those that would hang from it.
data Fork { node: Size, onward: List<Neighbor> }

// Changes the tree only if that gains nodes, and returns whether it did.
internal fn look_ahead(edit forest: Forest) -> Bool {
  spec start = old forest.shape
  proved require forest.is_sound() and start.is_settled()
  claim never panics
  claim terminates
  claim growth.has_grown_or_stayed(start, forest, result)

  var plan = outline(forest)
  keep_the_fullest(forest, edit plan)

  // The plan knows nothing of loads, so it may gain less than it gives up.
  checkpoint = forest.checkpoint()
  given_up = give_up_the_rest(edit forest, plan)
  if follow(edit forest, plan) > given_up {
    forest.commit()
    return true
  }

  forest.undo_to(checkpoint)
  false
}

// The tree, and the fewest links by which each loose node could join it if there were sockets for
// them all. Each node comes before those that would hang from it.
fn outline(forest: Forest) -> List<Fork> {
  proved require forest.is_sound()
  claim never panics
  claim terminates
  claim is_plan(forest.shape, result)

  site = forest.site
  var plan = List<Fork>(), layer: List<Size> = [site.hub]
  var is_listed = List.filled(site.node_count(), false)
  for depth in 0..site.node_count() {
    invariant is_plan(forest.shape, plan) and every node in layer { forest.shape.has(node) }

    for node in replace(edit layer, []) {
      is_open = depth < site.deepest and sockets_onward(forest, node) > 0
      onward = if is_open { ways_on(forest, node, edit is_listed) } else { [] }
      layer.extend(onward.map(down => down.node))
      plan.push(Fork { node, onward })
    }
  }

  plan
}

// The links from a node to its children, and to the loose nodes that aren't in the outline yet.
fn ways_on(forest: Forest, node: Size, edit is_listed: [Bool]) -> List<Neighbor> {
  spec shape = forest.shape
  proved require forest.is_sound() and shape.has(node) and is_listed.size == shape.size()
  claim never panics
  claim every down in result { places.is_link(shape, node, down) }

  site = forest.site
  var onward = List<Neighbor>()
  for down in site.neighbors[node] {
    member = forest.members[down.node]
    is_way_on = if member.is_attached {
      member.up?.link == down.link
    } else {
      site.sockets[down.node] > 0 and member.load <= site.capacity
    }

    if is_way_on and not replace(edit is_listed[down.node], true) { onward.push(down) }
  }

  onward
}

// Leaves each node only as many links as it has sockets for. At a tie, a link that's in the tree
// stays, and otherwise the cheapest does.
fn keep_the_fullest(forest: Forest, edit plan: [Fork]) {
  proved require forest.is_sound() and is_plan(forest.shape, plan)
  claim never panics
  claim is_plan(forest.shape, plan)

  // How many nodes each one would bring, with itself. Its parent takes them over when it's reached.
  var counts = List.filled(forest.members.size, 0)
  for at in reverse 0..plan.size {
    invariant counts.sum() <= plan.size - at and every count in counts { count >= 0 }

    node = plan[at].node
    ranked = plan[at].onward.sorted_by(
      down => (-counts[down.node], not forest.members[down.node].is_attached)
    )
    onward = copy ranked[..min(ranked.size, sockets_onward(forest, node))]
    var total = 1
    for down in onward {
      invariant counts.size == forest.members.size and every count in counts { count >= 0 }
      invariant 0 < total and total + counts.sum() <= plan.size - at

      total += replace(edit counts[down.node], 0)
    }

    counts[node] = total
    plan[at].onward = onward
  }
}

// Every node but the hub needs one of its sockets, if it has any, for the link to its parent.
fn sockets_onward(forest: Forest, node: Size) -> Int {
  proved require node < forest.site.node_count()

  max(forest.site.sockets[node] - Int(node != forest.site.hub), 0)
}

// Takes out the nodes that the plan has no link to, with all behind them. Returns how many that is.
fn give_up_the_rest(edit forest: Forest, plan: [Fork]) -> Size {
  proved require forest.is_sound() and forest.shape.is_settled() and is_plan(forest.shape, plan)
  claim never panics
  claim terminates
  claim has_attached(old forest, forest, -result)

  var is_kept = List.filled(forest.members.size, false), count = 0
  for fork in plan {
    for down in fork.onward { is_kept[down.node] = true }
  }

  for node in 0..forest.members.size {
    invariant has_attached(old forest, forest, -count) and count >= 0

    if is_kept[node] or forest.members[node].up is none { continue }
    nodes = forest.subtree(node)
    prove pruning.is_whole(forest.shape, nodes)
    pruning.take_apart(edit forest, nodes)
    count += nodes.size
  }

  count
}

// Attaches the plan's loose nodes where they fit, and returns how many that is.
fn follow(edit forest: Forest, plan: [Fork]) -> Size {
  proved require forest.is_sound() and forest.shape.is_settled() and is_plan(forest.shape, plan)
  claim never panics
  claim terminates
  claim has_attached(old forest, forest, result)

  var attached = List<Size>()
  for fork in plan {
    invariant has_attached(old forest, forest, attached.size)

    for down in fork.onward {
      invariant has_attached(old forest, forest, attached.size)

      back = Neighbor { ..down, node: fork.node }
      if attaching.attach_if_it_fits(edit forest, down.node, back) { attached.push(down.node) }
    }
  }

  attached.size
}

spec fn is_plan(shape: Shape, plan: [Fork]) -> Bool {
  every fork in plan {
    shape.has(fork.node) and every down in fork.onward { places.is_link(shape, fork.node, down) }
  }
}
