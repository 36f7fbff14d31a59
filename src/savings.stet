// The Esau-Williams savings method. Each node starts as a branch of its own, and the branch that
// saves the most by giving up its link to the hub is hung from another, again and again.

part proofs/savings_facts

import ./forest as forests { Forest }
import ./places { Place }
import ./pruning
import ./shape as shapes { Shape }
import ./site { Neighbor, Site }

data Merge { place: Place, saving: Int }

// A branch's turn. It's out of date if the branch has been queued again since. Versions are only
// compared for equality, so they may wrap around.
data Turn { top: Size, saving: Int, version: Int }

// Links every node straight to the hub, if it has such a link and can use it. That ignores the
// hub's own sockets, which merge_branches makes up for.
internal fn build_star(edit forest: Forest) {
  proved require forest.is_sound() and forest.shape.is_within_limits()
  proved require every node in 0..forest.shape.size() { forest.shape.is_root(node) }
  claim never panics
  claim terminates
  claim is_mergeable(old forest.site, forest)

  if forest.site.deepest == 0 { return }
  hub = forest.site.hub
  for node in 0..forest.members.size {
    invariant is_mergeable(old forest.site, forest)
    invariant every other in node..forest.shape.size() { forest.shape.root(other) == other }

    if forest.free_sockets(node) == 0 or forest.site.loads[node] > forest.site.capacity { continue }
    if forest.site.neighbors[node].first_where(up => up.node == hub and forest.is_clear(up.link))
        is some(up) {
      proof spoke_keeps_limits(forest.shape, node, up)
      forest.hang(node, up)
    }
  }

  forest.commit()
}

// Merges while that saves something, and then at a loss while the hub has too many links. If it
// still has, the weakest branches are taken apart, and their nodes are left loose.
internal fn merge_branches(edit forest: Forest) {
  proved require is_mergeable(forest.site, forest)
  claim never panics
  claim terminates
  claim is_mergeable(old forest.site, forest) and not forest.shape.is_crowded()

  var queue = Heap<Turn>(), versions = List.filled(forest.members.size, 0)
  spec start = forest.shape
  proof forests.children_are_listed(forest, forest.site.hub)
  for top in copy forest.branches() {
    invariant forest.is_sound() and identical(forest.shape, start)
    invariant every turn in queue.items() { turn.top < versions.size }

    if best_merge(edit forest, top) is some(merge) {
      queue.push(Turn { top, saving: merge.saving, version: 0 }, goes_first)
    }
  }

  loop {
    invariant is_mergeable(old forest.site, forest) and versions.size == forest.members.size
    invariant every queued in queue.items() { queued.top < versions.size }

    // A merge frees a socket that the hub needs, or lowers the cost. Any other turn is dropped, or
    // goes back with a lower saving.
    decreases (
      max(-forest.shape.free_sockets(start.site.hub), 0),
      forest.cost,
      hopes_of(queue.items()),
    )

    spec waiting = queue.items()
    turn = queue.pop(goes_first) else break
    proof {
      one_more_turn(queue.items(), turn, waiting)
      shapes.cost_fits(forest.shape, 0, 0)
    }

    is_at_hub = forest.members[turn.top].up?.node == forest.site.hub
    if not is_at_hub or turn.version != versions[turn.top] { continue }

    // Other merges may have taken the place that this saving was counting on.
    merge = best_merge(edit forest, turn.top) else continue
    if merge.saving < turn.saving {
      spec others = queue.items()
      lowered = Turn { ..turn, saving: merge.saving }
      queue.push(lowered, goes_first)
      proof one_more_turn(others, lowered, queue.items())
      continue
    }

    if merge.saving <= 0 and not is_hub_crowded(forest) { break }
    proof what_a_merge_does(forest.shape, turn.top, merge.place)
    forest.cut(turn.top)
    forest.hang(merge.place.node, merge.place.up)
    forest.commit()

    top = forest.members[turn.top].top
    proof forests.top_is_true(forest, turn.top)
    prove forest.shape.parent(top) == forest.site.hub
    versions[top] = versions[top] +% 1
    if best_merge(edit forest, top) is some(next) {
      queue.push(Turn { top, saving: next.saving, version: versions[top] }, goes_first)
    }
  }

  drop_extra_branches(edit forest)
}

fn goes_first(a: Turn, b: Turn) -> Bool { (a.saving, b.top) > (b.saving, a.top) }

fn is_hub_crowded(forest: Forest) -> Bool {
  proved require forest.is_sound()
  claim result == forest.shape.is_crowded()

  forest.free_sockets(forest.site.hub) < 0
}

// The best place for a whole branch, which leaves the forest as it was.
fn best_merge(edit forest: Forest, top: Size) -> Merge? {
  spec start = old forest.shape
  proved require forest.is_sound() and forest.shape.parent(top) == forest.site.hub
  claim never panics
  claim terminates
  claim forest.is_sound() and identical(forest.shape, start)
  claim if result is some(merge) {
    places.is_place(start.cut(top), top, merge.place)
      and merge.saving == start.cost() - places.placed(start.cut(top), merge.place).cost()
  }

  proof {
    shapes.cost_fits(start, 0, 0)
    shapes.cost_fits(start.cut(top), 0, 0)
  }

  (cost, checkpoint) = (forest.cost, forest.checkpoint())
  forest.cut(top)
  freed = cost - forest.cost
  place = places.cheapest_place(forest, places.piece_at(forest, top), Int.max_value())
  forest.undo_to(checkpoint)
  found = try place
  proof shapes.cost_fits(places.placed(start.cut(top), found), 0, 0)
  Merge { place: found, saving: freed - found.cost }
}

fn drop_extra_branches(edit forest: Forest) {
  spec start = old forest.shape
  proved require is_mergeable(forest.site, forest)
  claim never panics
  claim terminates
  claim is_mergeable(start.site, forest) and not forest.shape.is_crowded()

  if not is_hub_crowded(forest) { return }
  branches = weakest_first(forest)
  for done, nodes in branches {
    invariant every node in 0..start.size() {
      forest.shape.parent(node)
        == if branches[..done].any(branch => branch.has(node)) { -1 } else { start.parent(node) }
    }

    if not is_hub_crowded(forest) { break }
    proof branch_is_whole(start, forest.shape, branches, done)
    pruning.take_apart(edit forest, nodes)
  }

  prove if every node in 0..start.size() { forest.shape.parent(node) != start.site.hub } {
    forest.shape.child_count(start.site.hub) == 0
  }

  forest.commit()
}

// The nodes of each branch, with the smallest branches first, and of those the longest or dearest.
fn weakest_first(forest: Forest) -> List<List<Size>> {
  proved require forest.is_sound()
  claim never panics
  claim terminates
  claim are_the_branches(forest.shape, result)

  spec shape = forest.shape
  proof forests.children_are_listed(forest, forest.site.hub)
  proof unfold shape.lists_children(shape.site.hub, forest.branches())
  var branches = List<List<Size>>()
  for done, top in forest.branches() {
    invariant branches.size == done and every at, nodes in branches {
      is_branch(shape, nodes) and nodes[0] == forest.branches()[at]
    }

    branches.push(forest.subtree(top))
  }

  prove are_the_branches(shape, branches)
  weights = link_weights(forest)
  branches.sort_by(nodes => (nodes.size, -nodes.sum(node => i128(weights[node]))))
  branches
}

// The length of each node's link. A quote can't be compared with a length, so if there's one to
// pay, it's each link's cost instead.
fn link_weights(forest: Forest) -> List<Int> {
  proved require forest.is_sound()
  claim never panics
  claim terminates
  claim result.size == forest.members.size

  has_quotes = forest.dearest_quote() > 0
  var weights = List<Int>()
  for node, member in forest.members {
    weights.push(
      if has_quotes { forest.uplink_cost(node) } else { member.up?.charge.length else 0 }
    )
  }

  weights
}
