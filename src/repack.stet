// Deals out the nodes of a few branches again and again, the most awkward first, until all fit. The
// other stages fill a branch with whatever is nearest, and may leave none that can take the rest.

import random { Rng }
import ./attaching { has_attached }
import ./counting
import ./forest as forests { Forest }
import ./growth
import ./reinsertion { are_nodes, is_open, loose_around, put_back, take_out_subtree }
import ./site { Site }

// It gives up after dealing out this many times the cube of the number of nodes. That stops growing
// at 40 nodes, where it's about half a second.
const effort = 10
const most_counted = 40

// Returns whether the tree has more nodes. If it hasn't, it's just as it was. It pays little heed
// to the cost. The seed is fixed, so the same problem always gives the same tree.
internal fn repack(edit forest: Forest) -> Bool {
  spec start = old forest.shape
  proved require forest.is_sound() and start.is_settled()
  claim never panics except ["deep recursion"]
  claim terminates
  claim growth.has_grown(start, forest)

  if forest.is_full() or not has_awkward_nodes(forest.site) { return false }
  if not counting.could_be_full(forest.site) { return false }

  before = copy forest
  var rng = random.new(1), has_gained = false
  var effort_left = effort * min(forest.members.size, most_counted).pow(3)
  while effort_left > 0 and not forest.is_full() {
    invariant growth.has_grown(start, forest)
    decreases effort_left

    (rank, checkpoint) = (rank_of(forest), forest.checkpoint())
    var nodes = List<Size>()
    taken = take_out_branches(edit forest, edit nodes, edit rng)
    effort_left -= 1 + nodes.size
    gain = deal_out(edit forest, nodes, edit rng) - taken
    if gain > 0 { has_gained = true }
    if gain > 0 or (gain == 0 and rank_of(forest) <= rank) {
      forest.commit()
    } else {
      forest.undo_to(checkpoint)
    }
  }

  if not has_gained { forest = before }
  has_gained
}

// Where any node could take any other's place, bumping does this job in far less time.
fn has_awkward_nodes(site: Site) -> Bool {
  var loads = Set<Int>()
  for node, load in site.loads {
    if node == site.hub { continue }
    if site.is_dead_end(node) { return true }
    loads.add(load)
  }

  loads.size > 1
}

// Of two trees with as many nodes, the lower is nearer to taking another. It leaves out fewer dead
// ends, or else has its spare load together in fewer branches, or else has its nodes spread more
// evenly, which means that the light ones haven't gathered in branches of their own.
fn rank_of(forest: Forest) -> (Int, F64, F64) {
  proved require forest.is_sound()
  claim never panics
  claim terminates

  var dead_ends = 0, fullness = 0.0, sizes = List.filled(forest.members.size, 0.0)
  for node, member in forest.members {
    if not member.is_attached and forest.site.is_dead_end(node) { dead_ends += 1 }
    if member.depth == 1 { fullness += F64(member.load) * F64(member.load) }
    proof forests.top_is_true(forest, node)
    sizes[member.top] += 1.0
  }

  (dead_ends, -fullness, sizes.sum(size => size * size))
}

// Takes two or three branches apart, and lists their nodes and some loose ones. Returns how many it
// took out. They're drawn from anywhere, since neighboring branches tend to have the same needs.
fn take_out_branches(edit forest: Forest, edit nodes: List<Size>, edit rng: Rng) -> Int {
  proved require is_open(forest, nodes)
  claim never panics
  claim terminates
  claim has_attached(old forest, forest, -result) and are_nodes(forest.shape, nodes)

  var node = rng.below(forest.members.size), count = 0
  nodes.extend(loose_around(forest, node))
  for _ in 0..2 + rng.below(2) {
    invariant has_attached(old forest, forest, -count) and are_nodes(forest.shape, nodes)

    proof forests.top_is_true(forest, node)
    count += take_out_subtree(edit forest, forest.members[node].top, edit nodes)
    node = rng.below(forest.members.size)
  }

  count
}

// The dead ends go first and then the heaviest, so that each branch gets its share of them. Returns
// how many nodes went in.
fn deal_out(edit forest: Forest, take nodes: List<Size>, edit rng: Rng) -> Int {
  proved require is_open(forest, nodes)
  claim never panics except ["deep recursion"]
  claim terminates
  claim has_attached(old forest, forest, result)

  site = forest.site
  rng.shuffle(edit nodes)
  nodes.sort_by(node => (not site.is_dead_end(node), -site.loads[node]))
  put_back(edit forest, nodes, :roomiest(rng.next()))
}
