// Lets a node into a full branch by bumping another out. That one bumps a third, and so on toward a
// branch that has room. Unlike a Shuffle, this can take one node from the middle of a string.

import ./attaching { has_attached }
import ./forest as forests { Forest }
import ./growth
import ./obstacles
import ./places
import ./shape as shapes { Shape }
import ./shuffle as shuffles { Shuffle }

// A chain is given up after this many bumps, and a sweep after this many chains have failed. So
// little time is lost on a field that can't take more.
const longest_chain = 64
const most_failures = 16

// How many nodes one bump tries, and how many subtrees may be tried to close a gap.
const breadth = 16

// Attaches what it can, whatever that costs. Every node that was in the tree ends up in it again.
internal fn bump_in_the_rest(edit forest: Forest) {
  proved require forest.is_sound() and forest.shape.is_settled()
  claim never panics except ["deep recursion"]
  claim terminates
  claim growth.has_grown(old forest.shape, forest)

  while sweep(edit forest) {
    decreases forest.shape.loose_count()

    growth.grow(edit forest)
  }
}

// Tries the loose nodes, and returns whether any was let in.
fn sweep(edit forest: Forest) -> Bool {
  spec start = old forest.shape
  proved require forest.is_sound() and start.is_settled()
  claim never panics except ["deep recursion"]
  claim terminates
  claim growth.has_grown_or_stayed(start, forest, result)

  var has_gained = false, failures = 0
  for node in hopefuls(forest) {
    if forest.members[node].is_attached { continue }
    if let_in(edit forest, node) { has_gained = true } else { failures += 1 }
    if failures == most_failures { break }
  }

  has_gained
}

// The loose nodes that could start a chain. The easiest to place come first, which are the light
// ones that can go in the middle of a string.
fn hopefuls(forest: Forest) -> List<Size> {
  proved require forest.is_sound()
  claim never panics
  claim terminates
  claim every node in result { forest.shape.has(node) }

  site = forest.site
  var nodes = List<Size>()
  for node, distance in distances_to_room(forest) {
    if forest.members[node].is_attached or site.sockets[node] == 0 { continue }
    if distance == site.node_count() { continue }
    if site.neighbors[node].any(up => forest.members[up.node].is_attached) { nodes.push(node) }
  }

  nodes.sort_by(node => (site.loads[node], site.is_dead_end(node)))
  nodes
}

// Bumps until some node finds a free place, and returns whether one did.
fn let_in(edit forest: Forest, first: Size) -> Bool {
  spec start = old forest.shape
  proved require forest.is_sound() and start.is_settled()
  proved require start.has(first) and not start.is_attached(first)
  claim never panics except ["deep recursion"]
  claim terminates
  claim growth.has_grown_or_stayed(start, forest, result)

  checkpoint = forest.checkpoint()
  var node = first, distances = distances_to_room(forest)
  for bumps in 0..longest_chain {
    invariant has_bumped(old forest, forest, node) and distances.size == start.size()
    invariant every distance in distances { distance <= start.size() + bumps }

    if put_in(edit forest, node) {
      forest.commit()
      return true
    }

    bumped = bump(edit forest, node, distances) else break
    if forest.site.loads[bumped] < forest.site.loads[node] {
      // The heavier node has used up some of the room.
      distances = distances_to_room(forest)
    } else {
      // The way from this node is longer than it looked, which keeps the chain from circling.
      distances[node] = max(distances[node], distances[bumped]) + 1
    }

    node = bumped
  }

  forest.undo_to(checkpoint)
  false
}

// Puts a loose node in, and returns the one that it has taken out to make room.
fn bump(edit forest: Forest, node: Size, distances: [Int]) -> Size? {
  spec start = old forest.shape
  proved require has_bumped(forest, forest, node) and distances.size == start.size()
  claim never panics except ["deep recursion"]
  claim terminates
  claim if result is some(bumped) {
    has_bumped(old forest, forest, bumped)
  } else {
    shuffles.is_unchanged(old forest, forest)
  }

  checkpoint = forest.checkpoint()
  for bumped in candidates_to_bump(forest, node, distances).first_items(breadth) {
    invariant shuffles.is_unchanged(old forest, forest)

    if take_out_node(edit forest, bumped) {
      proof {
        shapes.one_node_more_is_loose(start, bumped, forest.shape)
        shapes.loose_node_is_alone(forest.shape, node)
      }

      if put_in(edit forest, node) { return bumped }
    }

    forest.undo_to(checkpoint)
  }

  none
}

// The nodes that could make room for this one in a branch that it has a link to. The lightest come
// first, and of those the nearest to a branch with room.
fn candidates_to_bump(forest: Forest, node: Size, distances: [Int]) -> List<Size> {
  spec shape = forest.shape
  proved require forest.is_sound() and shape.has(node) and distances.size == shape.size()
  claim never panics
  claim terminates
  claim every other in result { is_in_a_string(shape, other) }

  site = forest.site
  var tops = Set<Size>(), candidates = List<Size>()
  for up in site.neighbors[node] {
    invariant every other in candidates { is_in_a_string(shape, other) }

    member = forest.members[up.node]
    if up.node == site.hub or not member.is_attached or not tops.add(member.top) { continue }
    proof forests.top_is_true(forest, up.node)
    shortfall = site.loads[node] - places.spare_load(forest, up.node)
    for other in forest.subtree(member.top) {
      proof forests.children_are_listed(forest, other)
      if forest.members[other].children.size <= 1 and site.loads[other] >= shortfall {
        candidates.push(other)
      }
    }
  }

  candidates.sort_by(other => (site.loads[other], distances[other]))
  candidates
}

// Takes one node out of the tree, and hangs what was behind it somewhere else. If that can't be
// done, it returns false, and the caller has to undo the rest.
fn take_out_node(edit forest: Forest, node: Size) -> Bool {
  spec start = old forest.shape
  proved require forest.is_sound() and start.is_settled()
  proved require start.has(node) and is_in_a_string(start, node)
  claim never panics except ["deep recursion"]
  claim terminates
  claim forest.is_sound() and forest.follows(old forest)
  claim if result {
    forest.shape.is_settled() and start.loses(node, forest.shape)
  }

  child = forest.members[node].children.first() else {
    proof shapes.dropping_an_end(start, node)
    forest.cut(node)
    return true
  }

  proof taking_out_leaves_one_piece(start, node, child)
  forest.cut(child)
  forest.cut(node)
  var shuffle = Shuffle(Int.max_value(), breadth)
  shuffle.settle(edit forest, child, 1)
}

// Attaches a loose node, and may move one subtree to do so, as when it goes into a string.
fn put_in(edit forest: Forest, node: Size) -> Bool {
  spec start = old forest.shape
  proved require forest.is_sound() and start.is_settled()
  proved require start.has(node) and not start.is_attached(node)
  claim never panics except ["deep recursion"]
  claim terminates
  claim shuffles.has_ended_well(old forest, forest, node, Int.max_value(), result)
  claim if result { forest.shape.loose_count() == start.loose_count() - 1 }

  var shuffle = Shuffle(Int.max_value(), breadth)
  is_in = shuffle.settle(edit forest, node, 1)
  proof if is_in { shapes.one_node_fewer_is_loose(start, node, forest.shape) }
  is_in
}

// For each node, the fewest links to a branch that has room, without passing through the hub. Where
// there's no way to one, it's the number of nodes.
fn distances_to_room(forest: Forest) -> List<Int> {
  spec shape = forest.shape
  proved require forest.is_sound()
  claim never panics
  claim terminates
  claim result.size == shape.size() and every distance in result { distance <= shape.size() }

  (hub, far) = (forest.site.hub, forest.site.node_count())
  var distances = List.filled(far, Int(far)), layer = List<Size>()
  for node, member in forest.members {
    if node == hub and forest.free_sockets(hub) <= 0 { continue }
    if member.is_attached and places.spare_load(forest, node) > 0 {
      distances[node] = 0
      layer.push(node)
    }
  }

  for distance in 1..far {
    invariant every node in layer { node < far }

    if layer.is_empty() { break }
    for node in replace(edit layer, []) {
      for up in forest.site.neighbors[node] {
        if up.node == hub or distances[up.node] < far { continue }
        distances[up.node] = distance
        layer.push(up.node)
      }
    }
  }

  distances
}

// Whether a node is in the tree, with at most one other hanging from it.
spec fn is_in_a_string(shape: Shape, node: Int) -> Bool {
  obstacles.is_in_tree(shape, node) and shape.child_count(node) <= 1
}

// Whether the later tree has as many nodes but not this one, keeps every limit, and can be undone.
spec fn has_bumped(before: Forest, after: Forest, node: Int) -> Bool {
  has_attached(before, after, 0) and after.shape.has(node) and not after.shape.is_attached(node)
}

proof fn taking_out_leaves_one_piece(shape: Shape, node: Int, child: Int) {
  spec after = shape.cut(child).cut(node)

  require shape.is_settled(), is_in_a_string(shape, node), shape.parent(child) == node

  claim not shape.cut(child).is_root(node) and shuffles.has_one_piece(after, child)
  claim every other in 0..shape.size() {
    (after.is_attached(other) or after.root(other) == child)
      == (shape.is_attached(other) and other != node)
  }

  apart = shape.cut(child)
  prove shape.is_attached(child) and not shape.is_under(node, child)
  shapes.cut_keeps_limits(shape, child)
  prove apart.is_attached(node) and not apart.is_root(node) and apart.child_count(node) == 0
  shapes.cutting_a_leaf(apart, node)
}
