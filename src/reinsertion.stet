// Takes small subtrees apart, and puts their nodes back one at a time. Rebuilding and repacking
// both work this way, and differ in what they take out, in the order, and in what they aim for.

import ./attaching { has_attached }
import ./forest { Forest }
import ./pruning
import ./shape { Shape }
import ./splice { Aim }

// A subtree with more nodes than this is left as it is.
const most_taken_out = 64

// How many of a node's nearest neighbors are looked through for loose ones.
const breadth = 32

// Those of a node and its nearest neighbors that are loose.
internal fn loose_around(forest: Forest, center: Size) -> List<Size> {
  proved require forest.is_sound() and forest.shape.has(center)
  claim never panics
  claim are_nodes(forest.shape, result)

  nearest = forest.site.neighbors[center].first_items(breadth).map(up => up.node)
  (nearest + [center]).filter(node => not forest.members[node].is_attached)
}

// Takes a subtree apart, if it's small, and adds its nodes to the list. Returns how many it added.
internal fn take_out_subtree(edit forest: Forest, top: Size, edit nodes: List<Size>) -> Int {
  proved require is_open(forest, nodes) and forest.shape.has(top)
  claim never panics
  claim terminates
  claim has_attached(old forest, forest, -result) and are_nodes(forest.shape, nodes)

  if forest.members[top].up is none { return 0 }
  subtree = forest.subtree(top)
  if subtree.size > most_taken_out { return 0 }
  prove pruning.is_whole(forest.shape, subtree)
  pruning.take_apart(edit forest, subtree)
  nodes.extend(subtree)
  subtree.size
}

// Goes through the nodes, and the loose ones that they lead to, until no more will go in. Returns
// how many did.
internal fn put_back(edit forest: Forest, take nodes: List<Size>, aim: Aim) -> Int {
  proved require is_open(forest, nodes)
  claim never panics except ["deep recursion"]
  claim terminates
  claim has_attached(old forest, forest, result)

  var attached = List<Size>()
  loop {
    invariant has_attached(old forest, forest, attached.size) and are_nodes(forest.shape, nodes)
    decreases forest.shape.loose_count()

    before = attached.size
    for node in nodes {
      invariant has_attached(old forest, forest, attached.size) and attached.size >= before

      if forest.members[node].is_attached { continue }
      if splice.insert(edit forest, node, aim) { attached.push(node) }
    }

    if attached.size == before { return before }
    nodes = still_to_try(forest, nodes)
  }
}

// Those of the nodes that are loose, and the loose neighbors of the others.
fn still_to_try(forest: Forest, nodes: [Size]) -> List<Size> {
  proved require is_open(forest, nodes)
  claim never panics
  claim terminates
  claim are_nodes(forest.shape, result)

  var loose = Set<Size>()
  for node in nodes {
    if forest.members[node].is_attached {
      loose.extend(loose_around(forest, node))
    } else {
      loose.add(node)
    }
  }

  loose.keys()
}

// Whether the tree keeps every limit, and these are nodes that could be listed to go back in it.
pub spec fn is_open(forest: Forest, nodes: [Size]) -> Bool {
  forest.is_sound() and forest.shape.is_settled() and are_nodes(forest.shape, nodes)
}

pub spec fn are_nodes(shape: Shape, nodes: [Size]) -> Bool {
  every node in nodes { shape.has(node) }
}
