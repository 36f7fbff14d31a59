// Puts a single node in the tree, where it may go in the middle of a link.

import ./attaching { has_attached }
import ./forest as forests { Forest }
import ./places
import ./shape as shapes { Shape }
import ./shuffle { Shuffle }
import ./site { Neighbor }

// A node only looks past this many of its nearest neighbors until it has enough links to choose
// from. The others are seldom cheaper, and are the likeliest to clash.
const breadth = 48
const enough_links = 8

// A link for the new node, and the child of its parent that would hang from it.
data Splice { up: Neighbor, child: Size }

// Where a node goes: to the cheapest place of all, or the cheapest in the branch with the most
// room. That holds a random number, which settles a tie between branches.
pub type Aim = cheapest | roomiest(u64)

// Attaches a loose node if it can, and returns whether it did.
internal fn insert(edit forest: Forest, node: Size, aim: Aim) -> Bool {
  spec start = old forest.shape
  proved require forest.is_sound() and start.is_settled()
  proved require start.has(node) and not start.is_attached(node)
  claim never panics except ["deep recursion"]
  claim terminates
  claim has_attached(old forest, forest, Int(result))

  links = open_links(forest, node)
  :roomiest(lot) = aim else return insert_by(edit forest, node, links)

  ranked = links.map(up => (room_at(forest, up.node, lot), up))
  var rooms = ranked.map(((room, _)) => room).sorted()
  rooms.dedup()
  for room in reverse rooms {
    invariant has_attached(old forest, forest, 0) and identical(forest.shape, start)

    to_branch = ranked.filter(((other, _)) => other == room).map(((_, up)) => up)
    if insert_by(edit forest, node, to_branch) { return true }
  }

  false
}

// The spare load of a node's branch, and a number that no other branch has.
fn room_at(forest: Forest, node: Size, lot: u64) -> (Int, u64) {
  proved require forest.is_sound() and forest.shape.has(node) and forest.shape.is_attached(node)
  claim never panics
  claim terminates

  (places.spare_load(forest, node), u64(forest.members[node].top) ^ lot)
}

// A node's links to the hub, and to the nearby branches that can take its load.
fn open_links(forest: Forest, node: Size) -> List<Neighbor> {
  proved require forest.is_sound() and forest.shape.has(node)
  claim never panics
  claim terminates
  claim are_open(forest.shape, node, result)

  site = forest.site
  var links = List<Neighbor>()
  for rank, up in site.neighbors[node] {
    if rank >= breadth and links.size >= enough_links and up.node != site.hub { continue }
    if forest.members[up.node].is_attached
        and site.loads[node] <= places.spare_load(forest, up.node) {
      links.push(up)
    }
  }

  links
}

// Each link may lead to the node's parent, or to the child that it goes in front of.
fn insert_by(edit forest: Forest, node: Size, links: [Neighbor]) -> Bool {
  spec start = old forest.shape
  proved require forest.is_sound() and start.is_settled()
  proved require start.has(node) and not start.is_attached(node) and are_open(start, node, links)
  claim never panics except ["deep recursion"]
  claim terminates
  claim has_attached(old forest, forest, Int(result)) and (result or identical(forest.shape, start))

  direct = places.cheapest_alone(forest, node, links)
  if cheapest_splice(forest, node, links, direct?.cost else Int.max_value()) is some(splice) {
    checkpoint = forest.checkpoint()
    if splice_in(edit forest, node, splice) { return true }
    forest.undo_to(checkpoint)
  }

  place = direct else return false
  attaching.attach(edit forest, node, place.up)
  true
}

// The splice that looks cheapest, if that's less than the budget. It may still break a limit,
// and its cost is only an estimate.
fn cheapest_splice(forest: Forest, node: Size, links: [Neighbor], budget: Int) -> Splice? {
  spec shape = forest.shape
  proved require forest.is_sound() and shape.is_tidy() and shape.has(node)
  proved require are_open(shape, node, links)
  claim never panics
  claim terminates
  claim if result is some(splice) { is_splice(shape, node, splice) }

  site = forest.site
  if site.is_dead_end(node) { return none }
  load = site.loads[node]
  var best: Splice? = none, lowest = F64(budget), known = places.UpstreamCosts()
  for down in links {
    invariant if best is some(splice) { is_splice(shape, node, splice) }
    invariant places.are_true(shape, load, known)

    child = forest.members[down.node]
    replaced = child.up else continue
    proof room_for_a_splice(shape, down.node, load)

    // Each part of the cost is dearer to work out than the last, and can only add to it.
    var cost = F64(down.charge.length - replaced.charge.length) * F64(site.price(child.load))
      + F64(down.charge.quote - replaced.charge.quote)
    if cost >= lowest or not forest.is_clear(down.link) { continue }
    up = site.neighbors[node].first_where(up => up.node == replaced.node) else continue
    cost += F64(up.charge.length) * F64(site.price(child.load + load)) + F64(up.charge.quote)
    if cost >= lowest or not forest.is_clear(up.link) { continue }
    cost += F64(places.upstream_cost(forest, up.node, load, edit known))
    if cost < lowest {
      best = Splice { up, child: down.node }
      lowest = cost
    }
  }

  best
}

// The child goes wherever is then cheapest. If this returns false, the caller has to undo it.
fn splice_in(edit forest: Forest, node: Size, splice: Splice) -> Bool {
  spec start = old forest.shape
  proved require forest.is_sound() and start.is_settled() and start.is_alone(node)
  proved require is_splice(start, node, splice)
  claim never panics except ["deep recursion"]
  claim terminates
  claim forest.is_sound() and forest.follows(old forest)
  claim if result { has_attached(old forest, forest, 1) }

  proof shapes.cut_keeps_limits(start, splice.child)
  forest.cut(splice.child)
  prove forest.shape.is_alone(node)
  piece = places.piece_at(forest, node)
  handle = piece.handles.first() else return false
  if not places.fits(forest, piece, handle, splice.up) { return false }
  proof {
    places.hanging_keeps_limits(forest.shape, node, handle, splice.up)
    places.what_attaching_does(forest.shape, node, splice.up)
  }

  forest.hang(node, splice.up)
  prove forest.shape.root(splice.child) == splice.child and forest.shape.is_loose(splice.child)
  prove forest.shape.is_within_limits() and not forest.shape.is_crowded()
  prove forest.shape.is_tidy_but_for(splice.child)
  var shuffle = Shuffle(Int.max_value(), 0)
  is_hung = shuffle.settle(edit forest, splice.child, 0)
  proof if is_hung { shapes.one_node_fewer_is_loose(start, node, forest.shape) }
  is_hung
}

spec fn are_open(shape: Shape, node: Int, links: [Neighbor]) -> Bool {
  shape.has(node) and every up in links {
    places.is_link(shape, node, up)
      and shape.is_attached(up.node)
      and shape.has_room(up.node, shape.site.loads[node])
  }
}

spec fn is_splice(shape: Shape, node: Int, splice: Splice) -> Bool {
  places.is_link(shape, node, splice.up) and not shape.is_root(splice.child)
}

proof fn room_for_a_splice(shape: Shape, child: Int, load: Int) {
  require not shape.is_root(child), shape.has_room(child, load)
  claim shape.load(child) + load <= shape.site.capacity
    and shape.has_room(shape.parent(child), load)
}
