// The Esau-Williams savings method. Each node starts as a branch of its own, and the branch that
// saves the most by giving up its link to the hub is hung from another, again and again.

import ./forest { Forest }
import ./places { Place }

data Merge { place: Place, saving: Int }

// A branch's turn. It's out of date if the branch has been queued again since.
data Turn { top: Size, saving: Int, version: Int }

// Links every node straight to the hub, if it has such a link and can use it. That ignores the
// hub's own sockets, which merge_branches makes up for.
pub fn build_star(edit forest: Forest) {
  if forest.site.deepest == 0 { return }
  hub = forest.site.hub
  for node in 0..forest.members.size {
    if forest.free_sockets(node) == 0 or forest.site.loads[node] > forest.site.capacity { continue }
    if forest.site.neighbors[node].first_where(up => up.node == hub) is some(up) {
      forest.hang(node, up)
    }
  }

  forest.commit()
}

// Merges while that saves something, and then at a loss while the hub has too many links. If it
// still has, the branches with the fewest nodes are taken apart, the longest first, and their nodes
// are left loose.
pub fn merge_branches(edit forest: Forest) {
  var queue = Heap<Turn>(), versions = List.filled(forest.members.size, 0)
  for top in copy forest.branches() {
    if best_merge(edit forest, top) is some(merge) {
      queue.push(Turn { top, saving: merge.saving, version: 0 }, goes_first)
    }
  }

  while queue.pop(goes_first) is some(turn) {
    if turn.version != versions[turn.top] { continue }

    // Other merges may have taken the place that this saving was counting on.
    merge = best_merge(edit forest, turn.top) else continue
    if merge.saving < turn.saving {
      queue.push(Turn { ..turn, saving: merge.saving }, goes_first)
      continue
    }

    if merge.saving <= 0 and not is_hub_crowded(forest) { break }
    forest.cut(turn.top)
    forest.hang(merge.place.node, merge.place.up)
    forest.commit()

    top = forest.members[turn.top].top
    versions[top] += 1
    if best_merge(edit forest, top) is some(next) {
      queue.push(Turn { top, saving: next.saving, version: versions[top] }, goes_first)
    }
  }

  drop_extra_branches(edit forest)
}

fn goes_first(a: Turn, b: Turn) -> Bool { (a.saving, b.top) > (b.saving, a.top) }

fn is_hub_crowded(forest: Forest) -> Bool { forest.free_sockets(forest.site.hub) < 0 }

// The best place for a whole branch, which leaves the forest as it was.
fn best_merge(edit forest: Forest, top: Size) -> Merge? {
  (cost, checkpoint) = (forest.cost, forest.checkpoint())
  forest.cut(top)
  freed = cost - forest.cost
  place = places.cheapest_place(forest, places.piece_at(forest, top), Int.max_value())
  forest.undo_to(checkpoint)
  place.map(found => Merge { place: found, saving: freed - found.cost })
}

fn drop_extra_branches(edit forest: Forest) {
  if not is_hub_crowded(forest) { return }
  var branches = forest.branches().map(top => forest.subtree(top))
  branches.sort_by(nodes => (nodes.size, -length_of(forest, nodes)))
  for nodes in branches {
    if not is_hub_crowded(forest) { break }
    for node in reverse nodes { forest.cut(node) }
  }

  forest.commit()
}

fn length_of(forest: Forest, nodes: [Size]) -> i128 {
  nodes.sum(node => i128(forest.members[node].up?.length else 0))
}
