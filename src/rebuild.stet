// Takes the tree apart around one node after another, and puts it together again in a random order.
// Links that clash can wall nodes in, so that no move, swap or bump gets past them.

import random { Rng }
import ./attaching { has_attached }
import ./forest as forests { Forest }
import ./growth
import ./places
import ./reinsertion { are_nodes, is_open, loose_around, put_back, take_out_subtree }
import ./site { Neighbor }

// A round has a try at each node, and then as many again at the loose ones, up to this many each.
pub const full_rounds = 100
const most_retries = 64

// At first, a try may add this many times the cost of an average link. That falls to nothing.
const first_leeway = 10.0

// A try takes out the subtrees of up to this many neighbors, and of this many links that clash with
// one that it wants.
const most_neighbors = 2
const most_clashes = 4

// Ends with more nodes, or with as many at no higher cost. The seed is fixed, so the same problem
// always gives the same tree.
internal fn rebuild(edit forest: Forest, rounds: Size = full_rounds) {
  spec start = old forest.shape
  proved require forest.is_sound() and start.is_settled()
  claim never panics except ["deep recursion"]
  claim terminates
  claim growth.has_grown(start, forest)

  before = copy forest
  var rng = random.new(1), has_gained = false
  for rounds_left in reverse 0..rounds {
    share = F64(rounds_left) / F64(rounds)
    leeway = first_leeway * share * share * F64(forest.cost) / F64(forest.members.size)
    if run_round(edit forest, leeway, edit rng) { has_gained = true }
  }

  if not has_gained and forest.cost > before.cost { forest = before }
}

// Returns whether the tree has gained a node.
fn run_round(edit forest: Forest, leeway: F64, edit rng: Rng) -> Bool {
  spec start = old forest.shape
  proved require forest.is_sound() and start.is_settled()
  claim never panics except ["deep recursion"]
  claim terminates
  claim growth.has_grown(start, forest)

  var has_gained = false, tries_left: Size = 2 * forest.members.size
  for pass in 0..=most_retries {
    invariant growth.has_grown(start, forest)

    for node in 0..forest.members.size {
      if node == forest.site.hub or (pass > 0 and forest.members[node].is_attached) { continue }
      if tries_left == 0 { return has_gained }
      tries_left -= 1
      if try_around(edit forest, node, leeway, edit rng) { has_gained = true }
    }
  }

  has_gained
}

// Keeps the new tree if it has more nodes, or as many at about the cost. Returns whether it has
// more.
fn try_around(edit forest: Forest, center: Size, leeway: F64, edit rng: Rng) -> Bool {
  spec start = old forest.shape
  proved require forest.is_sound() and start.is_settled() and start.has(center)
  claim never panics except ["deep recursion"]
  claim terminates
  claim growth.has_grown(start, forest)

  (cost, checkpoint) = (forest.cost, forest.checkpoint())
  var nodes = loose_around(forest, center)
  var gain = -take_out_around(edit forest, center, edit nodes, edit rng)
  if rng.below(2) == 0 and link_to_force(forest, center, edit rng) is some(up) {
    gain += force(edit forest, center, up, edit nodes, edit rng)
  }

  rng.shuffle(edit nodes)
  gain += put_back(edit forest, nodes, :cheapest)
  if gain > 0 or (gain == 0 and F64(i128(forest.cost) - cost) < leeway * rng.float()) {
    forest.commit()
  } else {
    forest.undo_to(checkpoint)
  }

  gain > 0
}

// Takes out a node, and a few of its nearest neighbors or their whole branches.
fn take_out_around(
  edit forest: Forest,
  center: Size,
  edit nodes: List<Size>,
  edit rng: Rng,
) -> Int {
  proved require is_open(forest, nodes) and forest.shape.has(center)
  claim never panics
  claim terminates
  claim has_attached(old forest, forest, -result) and are_nodes(forest.shape, nodes)

  var count = take_out_subtree(edit forest, center, edit nodes)
  for _ in 0..rng.below(most_neighbors + 1) {
    invariant has_attached(old forest, forest, -count) and are_nodes(forest.shape, nodes)

    links = forest.site.neighbors[center]
    near = links.first_where(up => forest.members[up.node].up is not none) else break
    proof forests.top_is_true(forest, near.node)
    top = if rng.below(4) == 0 { forest.members[near.node].top } else { near.node }
    count += take_out_subtree(edit forest, top, edit nodes)
  }

  count
}

// Half the time it's the link to the hub, which is seldom a node's cheapest, and may clash with
// many.
fn link_to_force(forest: Forest, node: Size, edit rng: Rng) -> Neighbor? {
  proved require forest.is_sound() and forest.shape.has(node)
  claim never panics
  claim if result is some(up) { places.is_link(forest.shape, node, up) }

  links = forest.site.neighbors[node]
  if rng.below(2) == 0 and links.first_where(up => up.node == forest.site.hub) is some(up) {
    return up
  }

  rng.choice(links)
}

// Takes out what's in the way of a link, and attaches the node by it if it then fits. Returns the
// number of nodes gained, which is usually negative.
fn force(
  edit forest: Forest,
  node: Size,
  up: Neighbor,
  edit nodes: List<Size>,
  edit rng: Rng,
) -> Int {
  proved require is_open(forest, nodes) and places.is_link(forest.shape, node, up)
  claim never panics
  claim terminates
  claim has_attached(old forest, forest, result) and are_nodes(forest.shape, nodes)

  var gain = 0
  for _ in 0..most_clashes {
    invariant has_attached(old forest, forest, gain) and are_nodes(forest.shape, nodes)

    clashing = forest.clashing_node(up.link) else break
    gain -= take_out_subtree(edit forest, clashing, edit nodes)
  }

  children = forest.members[up.node].children
  if forest.free_sockets(up.node) <= 0 and rng.choice(children) is some(child) {
    gain -= take_out_subtree(edit forest, child, edit nodes)
  }

  gain + Int(attaching.attach_if_it_fits(edit forest, node, up))
}
