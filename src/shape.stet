// What a forest is, in terms that only proofs use: each node's link to its parent, and nothing
// else. Loads, costs and the rest are defined from those, and Forest is proved to agree with them.

part proofs/ancestry
part proofs/amounts
part proofs/turning
part proofs/listing
part proofs/progress
part proofs/clashing

import ../branchtree { Cable, Node, Problem }
import ./cables
import ./rules
import ./site { Charge, Site, knows_the_clashes, offers }

// A node's link to its parent, and the number of links between it and its root.
pub spec data Spot { parent: Int = -1, link: Int = 0, charge: Charge = Charge {}, level: Int = 0 }

// The hub is a root, and so is the top of each loose piece. The levels rule out a cycle.
pub spec type Shape { pub readonly site: Site, spots: List<Spot> }
  claim is_forest(@site, @spots)

spec fn is_forest(site: Site, spots: [Spot]) -> Bool {
  spots.size == site.loads.size and spots[site.hub].parent < 0 and every node, spot in spots {
    if spot.parent < 0 {
      spot == Spot {}
    } else {
      offers(site.problem, site.quotes, node, spot.parent, spot.link, spot.charge)
        and spot.level > 0
        and spot.level == spots[spot.parent].level + 1
    }
  }
}

pub spec fn unlinked(site: Site) -> Shape {
  claim identical(result.site, site)
  claim every node in 0..result.size() { result.is_root(node) }

  Shape { site, spots: range_list(0, site.loads.size).map(_ => Spot {}) }
}

// The prover has to be shown that there is such a thing as a Shape.
pub spec fn hub_alone() -> Shape {
  cable = Cable { capacity: 0, price: 0 }
  Shape { site: Site(Problem { nodes: [Node {}], links: [], cables: [cable] }), spots: [Spot {}] }
}

pub spec fn Shape.size(self) -> Int { @site.loads.size }
pub spec fn Shape.has(self, node: Int) -> Bool { 0 <= node < @size() }

pub spec fn Shape.at(self, node: Int) -> Spot {
  if @has(node) { @spots[node] } else { Spot {} }
}

pub spec fn Shape.parent(self, node: Int) -> Int { @at(node).parent }
pub spec fn Shape.level(self, node: Int) -> Int { @at(node).level }
pub spec fn Shape.is_root(self, node: Int) -> Bool { @parent(node) < 0 }
pub spec fn Shape.is_attached(self, node: Int) -> Bool { @root(node) == @site.hub }

// Whether this is the top node of a loose piece.
pub spec fn Shape.is_loose(self, node: Int) -> Bool {
  @has(node) and @is_root(node) and node != @site.hub
}

pub spec fn Shape.root(self, node: Int) -> Int {
  decreases @level(node)
  claim @is_root(result) and @is_under(node, result) and @has(result) == @has(node)

  if @is_root(node) { node } else { @root(@parent(node)) }
}

// Whether `above` is the node itself, or is on its way to its root.
pub spec fn Shape.is_under(self, node: Int, above: Int) -> Bool {
  decreases @level(node)
  claim if result and node != above { @level(above) < @level(node) and @has(above) and @has(node) }

  node == above or (not @is_root(node) and @is_under(@parent(node), above))
}

// The shape without a node's link to its parent.
pub spec fn Shape.cut(self, node: Int) -> Shape {
  opaque

  claim identical(result.site, @site)
  claim every other in 0..@size() { result.at(other) == @spot_after_cut(node, other) }

  Shape { site: @site, spots: range_list(0, @size()).map(other => @spot_after_cut(node, other)) }
}

pub spec fn Shape.spot_after_cut(self, node: Int, other: Int) -> Spot {
  spot = @at(other)
  if other == node { return Spot {} }
  if @is_under(other, node) { Spot { ..spot, level: spot.level - @level(node) } } else { spot }
}

pub spec fn Shape.can_link(self, node: Int, parent: Int, link: Int, charge: Charge) -> Bool {
  @is_loose(node)
    and offers(@site.problem, @site.quotes, node, parent, link, charge)
    and not @is_under(parent, node)
}

// The shape with the top of a loose piece linked to a parent.
pub spec fn Shape.link(self, node: Int, parent: Int, link: Int, charge: Charge) -> Shape {
  opaque

  claim identical(result.site, @site)
  claim if @can_link(node, parent, link, charge) {
    every other in 0..@size() {
      result.at(other) == @spot_after_link(node, parent, link, charge, other)
    }
  }

  if not @can_link(node, parent, link, charge) { return self }
  Shape {
    site: @site,
    spots: range_list(0, @size()).map(other => @spot_after_link(node, parent, link, charge, other)),
  }
}

pub spec fn Shape.spot_after_link(
  self,
  node: Int,
  parent: Int,
  link: Int,
  charge: Charge,
  other: Int,
) -> Spot {
  (spot, level) = (@at(other), @level(parent) + 1)
  if other == node { return Spot { parent, link, charge, level } }
  if @is_under(other, node) { Spot { ..spot, level: spot.level + level } } else { spot }
}

// The shape with this node as the top of its loose piece, and the links above it reversed.
pub spec fn Shape.turned(self, node: Int) -> Shape {
  opaque

  decreases @level(node)
  claim identical(result.site, @site)

  if @is_root(node) { self } else { @turned(@parent(node)).flipped(node) }
}

// The shape with one link reversed, where the node's parent is the top of a loose piece.
pub spec fn Shape.flipped(self, node: Int) -> Shape {
  opaque

  claim identical(result.site, @site)

  spot = @at(node)
  @cut(node).link(spot.parent, node, spot.link, spot.charge)
}

pub spec fn Shape.can_hang(self, node: Int, parent: Int, link: Int, charge: Charge) -> Bool {
  offers(@site.problem, @site.quotes, node, parent, link, charge)
    and not @is_attached(node)
    and @root(parent) != @root(node)
}

// The shape with the loose piece that a node is in hung by that node.
pub spec fn Shape.hung(self, node: Int, parent: Int, link: Int, charge: Charge) -> Shape {
  opaque

  claim identical(result.site, @site)

  @turned(node).link(node, parent, link, charge)
}

// The number of links between two nodes of one piece.
pub spec fn Shape.distance(self, node: Int, other: Int) -> Int {
  decreases @level(node)

  if @is_under(other, node) or @is_root(node) { return @level(other) - @level(node) }
  @distance(@parent(node), other) + 1
}

// The load of a node and of everything under it. The hub's own counts for nothing.
pub spec fn Shape.load(self, node: Int) -> Int {
  opaque

  claim result >= 0

  range_list(0, @size()).sum(source => @load_from(source, node))
}

pub spec fn Shape.load_from(self, source: Int, node: Int) -> Int {
  if @has(source) and source != @site.hub and @is_under(source, node) {
    @site.loads[source]
  } else {
    0
  }
}

pub spec fn Shape.child_count(self, node: Int) -> Int {
  opaque

  claim 0 <= result <= @size()

  range_list(0, @size()).count(child => @parent(child) == node)
}

pub spec fn Shape.free_sockets(self, node: Int) -> Int {
  if not @has(node) { return 0 }
  @site.sockets[node] - @child_count(node) - Int(not @is_root(node))
}

pub spec fn link_cost(site: Site, charge: Charge, load: Int) -> Int {
  opaque

  claim if charge == (Charge {}) { result == 0 }

  charge.exact_cost(cables.price_for(site.problem.cables, load))
}

pub spec fn Shape.cost(self) -> Int {
  opaque

  range_list(0, @size()).sum(node => link_cost(@site, @at(node).charge, @load(node)))
}

// What it costs to give a node's link another load.
pub spec fn Shape.recabling_cost(self, node: Int, load: Int) -> Int {
  link_cost(@site, @at(node).charge, load) - link_cost(@site, @at(node).charge, @load(node))
}

// What it costs to carry more load from a node to its root.
pub spec fn Shape.upstream_cost(self, node: Int, extra: Int) -> Int {
  decreases @level(node)

  if @is_root(node) { return 0 }
  @recabling_cost(node, @load(node) + extra) + @upstream_cost(@parent(node), extra)
}

// What it costs to recable a loose piece so that its load flows to this node.
pub spec fn Shape.turning_cost(self, node: Int) -> Int {
  decreases @level(node)

  if @is_root(node) { return 0 }
  @turning_cost(@parent(node)) + @recabling_cost(node, @load(@root(node)) - @load(node))
}

// No branch, and no loose piece that has a link in it, is too heavy.
pub spec fn Shape.is_within_capacity(self) -> Bool {
  opaque

  every node in 0..@size() {
    @is_root(node)
      or (@load(node) <= @site.capacity
        and (@parent(node) == @site.hub or @load(@parent(node)) <= @site.capacity))
  }
}

// Whether everything from a node up to the hub, or to the top of its piece, can take more load.
pub spec fn Shape.has_room(self, node: Int, extra: Int) -> Bool {
  opaque

  claim if result { extra <= @site.capacity }

  extra <= @site.capacity and every above in 0..@size() {
    if @is_under(node, above) and above != @site.hub { @load(above) + extra <= @site.capacity }
  }
}

// Whether a link clashes with none that's in use, even in a loose piece.
pub spec fn Shape.is_clear(self, link: Int) -> Bool {
  opaque

  every node in 0..@size() { not @rules_out(node, link) }
}

// Whether a link clashes with the one from this node to its parent.
pub spec fn Shape.rules_out(self, node: Int, link: Int) -> Bool {
  not @is_root(node) and rules.is_clash(@site.clashes, link, @at(node).link)
}

pub spec fn Shape.has_no_clash(self) -> Bool {
  opaque

  every node in 0..@size() { @is_root(node) or @is_clear(@at(node).link) }
}

// No two links clash, no attached node is too deep, and no node has too many links. The hub may,
// while branches merge.
pub spec fn Shape.is_within_limits(self) -> Bool {
  opaque

  @has_no_clash() and every node in 0..@size() {
    (if @is_attached(node) { @level(node) <= @site.deepest })
      and (node == @site.hub or @free_sockets(node) >= 0)
  }
}

// Whether a loose piece with this load, which reaches this far below its new link, can hang here.
pub spec fn Shape.has_place(self, parent: Int, load: Int, height: Int) -> Bool {
  @is_attached(parent)
    and @level(parent) + 1 + height <= @site.deepest
    and @free_sockets(parent) > 0
    and @has_room(parent, load)
}

// Whether a node has a parent, and nothing behind it.
pub spec fn Shape.is_end(self, node: Int) -> Bool {
  @has(node) and not @is_root(node) and @child_count(node) == 0
}

// Whether a node is the only one in its piece.
pub spec fn Shape.is_alone(self, node: Int) -> Bool {
  @is_loose(node) and every other in 0..@size() { other == node or @root(other) != node }
}

// Whether every loose piece, other than the one with this top, is a single node.
pub spec fn Shape.is_tidy_but_for(self, top: Int) -> Bool {
  every node in 0..@size() {
    @root(node) == node or @root(node) == top or @is_attached(node)
  }
}

pub spec fn Shape.is_tidy(self) -> Bool { @is_tidy_but_for(@site.hub) }

pub spec fn Shape.is_crowded(self) -> Bool { @free_sockets(@site.hub) < 0 }

// Whether this is a tree that keeps every limit, and the nodes that it leaves out.
pub spec fn Shape.is_settled(self) -> Bool {
  @is_tidy() and @is_within_limits() and not @is_crowded()
}

// Whether the later shape has attached the piece with this top, and has given up no node.
pub spec fn Shape.gains(self, top: Int, later: Shape) -> Bool {
  identical(later.site, @site) and every node in 0..@size() {
    later.is_attached(node) == (@is_attached(node) or @root(node) == top)
  }
}

// Whether the later shape has given up this node, and has just the same others attached.
pub spec fn Shape.loses(self, lost: Int, later: Shape) -> Bool {
  identical(later.site, @site) and every node in 0..@size() {
    later.is_attached(node) == (@is_attached(node) and node != lost)
  }
}

pub spec fn Shape.loose_count(self) -> Int {
  opaque

  claim 0 <= result <= @size()

  range_list(0, @size()).count(node => not @is_attached(node))
}
