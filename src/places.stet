// Finds where a loose piece can hang without breaking a limit, and what that would cost.

import ./forest { Forest }
import ./site { Neighbor }

// A summary of a loose piece, which stays true until that piece is edited.
pub data Piece { top: Size, load: Int, handles: List<Handle> }

// A node with a free socket, by which its piece could hang.
pub data Handle {
  node: Size,
  // The number of links to the farthest node of the piece.
  height: Int,
  // What it costs to recable the piece so that its load flows to this node. It may be negative.
  turning_cost: Int,
}

// A way to hang a piece, and how much it adds to the forest's cost.
pub data Place { node: Size, up: Neighbor, cost: Int }

// A node of a piece. `parent` is a position in the list of visits.
data Visit {
  node: Size,
  parent: Size,
  turning_cost: Int,
  // The two longest ways down, through different children, and the longest that starts upward.
  longest_down: Int = 0,
  second_down: Int = 0,
  longest_up: Int = 0,
}

pub fn piece_at(forest: Forest, top: Size) -> Piece {
  load = forest.members[top].load
  var visits: List<Visit> = [Visit { node: top, parent: 0, turning_cost: 0 }], next = 0
  while next < visits.size {
    Visit { node, turning_cost, .. } = visits[next]
    for child in forest.members[node].children {
      below = forest.members[child]
      up = below.up else panic("a child has a parent")
      turn = forest.recabling_cost(up, below.load, load - below.load)
      visits.push(Visit { node: child, parent: next, turning_cost: turning_cost + turn })
    }

    next += 1
  }

  measure_heights(edit visits)
  var handles = List<Handle>()
  for visit in visits {
    if forest.free_sockets(visit.node) <= 0 { continue }
    height = max(visit.longest_down, visit.longest_up)
    handles.push(Handle { node: visit.node, height, turning_cost: visit.turning_cost })
  }

  Piece { top, load, handles }
}

// Each parent has to come before its children.
fn measure_heights(edit visits: [Visit]) {
  for position in reverse 1..visits.size {
    way = visits[position].longest_down + 1
    edit parent = visits[visits[position].parent]
    parent.second_down = max(parent.second_down, min(parent.longest_down, way))
    parent.longest_down = max(parent.longest_down, way)
  }

  for position in 1..visits.size {
    parent = visits[visits[position].parent]
    is_on_longest = visits[position].longest_down + 1 == parent.longest_down
    beside = if is_on_longest { parent.second_down } else { parent.longest_down }
    visits[position].longest_up = max(parent.longest_up, beside) + 1
  }
}

// The cheapest place for a piece that keeps every limit and costs no more than the budget.
pub fn cheapest_place(forest: Forest, piece: Piece, budget: Int) -> Place? {
  if piece.load > forest.site.capacity { return none }
  price = forest.site.price(piece.load)
  var best: Place? = none, most = budget
  for handle in piece.handles {
    for up in forest.site.neighbors[handle.node] {
      // The later links are no shorter, and more load never makes the way to the hub cheaper.
      if handle.turning_cost + up.length * price > most { break }
      if not fits(forest, piece, handle, up.node) { continue }

      place = place_by(forest, piece, handle, up)
      if place.cost <= most {
        best = place
        most = place.cost - 1
      }
    }
  }

  best
}

// The place that a link offers, which has to be one that fits.
pub fn place_by(forest: Forest, piece: Piece, handle: Handle, up: Neighbor) -> Place {
  own_cost = handle.turning_cost + up.length * forest.site.price(piece.load)
  Place { node: handle.node, up, cost: own_cost + upstream_cost(forest, up.node, piece.load) }
}

// Whether a piece can hang from this parent with every limit kept.
pub fn fits(forest: Forest, piece: Piece, handle: Handle, parent: Size) -> Bool {
  is_near_enough(forest, handle, parent)
    and forest.free_sockets(parent) > 0
    and piece.load <= spare_load(forest, parent)
}

// Whether the parent is attached, at a depth that leaves room for the whole piece.
pub fn is_near_enough(forest: Forest, handle: Handle, parent: Size) -> Bool {
  member = forest.members[parent]
  member.is_attached and member.depth + 1 + handle.height <= forest.site.deepest
}

// How much more load an attached node's branch can take. At the hub, that's a whole new branch.
pub fn spare_load(forest: Forest, node: Size) -> Int {
  forest.site.capacity - forest.members[forest.members[node].top].load
}

// What it costs to carry more load from a node to the hub.
fn upstream_cost(forest: Forest, node: Size, extra: Int) -> Int {
  var cost = 0, at = node
  while forest.members[at].up is some(up) {
    load = forest.members[at].load
    cost += forest.recabling_cost(up, load, load + extra)
    at = up.node
  }

  cost
}
