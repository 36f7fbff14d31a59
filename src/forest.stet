// The tree while it's being searched for: the branches that hang from the hub, and loose pieces
// that hang from nothing. It keeps loads, depths and the cost up to date, and can undo its edits.
// It enforces no limits. That's the job of places.stet.

part proofs/forest_facts

import bitset { BitSet }
import ../branchtree { Link }
import ./rules
import ./shape as shapes { Shape, link_cost }
import ./site { Charge, Neighbor, Site, knows_the_clashes }

pub data Member {
  // The link to its parent. It's none for the hub, and for the top of a loose piece.
  up: Neighbor? = none,
  children: List<Size> = [],
  // Where it is in its parent's children, so that a cut needn't search the hub's long list.
  position: Size = 0,
  // Its own load and that of everything below it. This is 0 for the hub.
  load: Int,
  // The top node of its branch or loose piece.
  top: Size,
  // Whether it has a path to the hub, and how many links that has.
  is_attached: Bool = false,
  depth: Int = 0,
}

type Edit = cut(Size, Neighbor) | hung(Hanging)
data Hanging { node: Size, former_top: Size }

pub type Forest {
  pub readonly site: Site,
  pub readonly members: List<Member>,
  // The cost of every link in use, including those inside loose pieces.
  pub readonly cost: Int = 0,
  // The positions of those links.
  built: BitSet = BitSet(),
  edits: List<Edit> = [],
  pub readonly shape: ProofOnly<Shape>,
  // The shape at each checkpoint, up to the present one.
  pub readonly history: ProofOnly<List<Shape>>,
}

// Every node but the hub starts as a loose piece of its own.
pub fn Forest.new(take site: Site) -> Forest {
  claim never panics
  claim result.is_sound() and identical(result.site, site) and result.history.size == 1
  claim result.shape.is_within_limits()
    and every node in 0..result.shape.size() { result.shape.is_root(node) }

  spec start = shapes.unlinked(site)
  var members =
    List.filled_by(site.node_count(), node => { Member { load: site.loads[node], top: node } })

  members[site.hub] = Member { load: 0, top: site.hub, is_attached: true }
  prove every node in 0..start.size() {
    node == site.hub or start.load(node) == site.loads[node]
  } by {
    shapes.load_when_alone(start, node)
  }

  prove every node in 0..start.size() { start.child_count(node) == 0 }
  prove has_children(start, members) and has_labels(start, members) and start.is_within_capacity()
  prove start.cost() == 0
  Forest { site, members, shape: proof_only(start), history: proof_only([start]) }
}

// Removes a node's link to its parent, which makes it the top of a loose piece.
internal fn Forest.cut(edit self, node: Size) {
  proved require @is_sound() and not @shape.is_root(node)
  claim never panics
  claim terminates
  claim @is_sound() and identical(@shape, old @shape.cut(node))
  claim identical(@history, old @history + [@shape])

  spec before = self

  up = @unlink(node)
  prove every other in 0..@members.size {
    @shape.is_under(other, node) or is_labeled(@shape, @members, other)
  } by {
    shapes.root_after_cut(before.shape, node, other)
    prove not before.shape.is_under(other, node)
    prove @shape.at(other) == before.shape.at(other)
  }

  @relabel(node)
  proof shapes.link_undoes_cut(before.shape, node)
  @edits.push(:cut(node, up))
  @history = proof_only(@history + [@shape])
}

// Hangs the loose piece that a node is in from one of that node's neighbors.
internal fn Forest.hang(edit self, node: Size, up: Neighbor) {
  proved require @is_sound() and @shape.can_hang(node, up.node, up.link, up.charge)
  proved require @shape.has_room(up.node, @shape.load(@shape.root(node)))
  claim never panics
  claim terminates
  claim @is_sound() and identical(@shape, old @shape.hung(node, up.node, up.link, up.charge))
  claim identical(@history, old @history + [@shape])

  spec before = self
  proof {
    loose_top_is_root(self, node)
    top_is_true(self, up.node)
    shapes.last_step_of_hanging(@shape, node, up.node, up.link, up.charge)
    shapes.turning_back_undoes_a_turn(@shape, node)
    shapes.cut_undoes_link(@shape.turned(node), node, up.node, up.link, up.charge)
  }

  // Tests run before anything is proved, and this makes a cycle a panic in them and not a hang.
  if @members[node].is_attached or @members[up.node].top == @members[node].top {
    panic("only a loose piece is hung, and never from itself")
  }

  hanging = Hanging { node, former_top: @members[node].top }
  @make_top(node)
  @link(node, up)
  prove every other in 0..@members.size {
    @shape.is_under(other, node) or is_labeled(@shape, @members, other)
  } by {
    shapes.node_after_hanging(before.shape, node, up.node, up.link, up.charge, other)
    shapes.node_after_turn(before.shape, node, other)
    prove is_labeled(before.shape, before.members, other)
    prove before.shape.root(other) != before.shape.root(node)
    prove @shape.at(other) == before.shape.at(other)
  }

  @relabel(node)
  prove undoes(:hung(hanging), @shape, before.shape)
  @edits.push(:hung(hanging))
  @history = proof_only(@history + [@shape])
}

// Returns a point that undo_to can go back to, until the next commit.
pub fn Forest.checkpoint(self) -> Size {
  claim result == @checkpoint_now()

  @edits.size
}

internal fn Forest.undo_to(edit self, checkpoint: Size) {
  proved require @is_sound() and checkpoint < @history.size
  claim never panics
  claim terminates
  claim @is_sound()
    and identical(@history, (old @history)[..=checkpoint])
    and identical(@shape, (old @history)[checkpoint])

  while @edits.size > checkpoint and @edits.pop() is some(last) {
    invariant @is_wired()
      and has_labels(@shape, @members)
      and is_history(@history, @edits)
      and identical(@history[@edits.size], @shape)
    decreases @edits.size

    @history = proof_only(@history[..=@edits.size])
    match last {
      :cut(node, up) => @undo_cut(node, up)
      :hung(hanging) => @undo_hang(hanging)
    }
  }
}

// Makes the edits so far permanent.
internal fn Forest.commit(edit self) {
  proved require @is_sound()
  claim @is_sound() and identical(@shape, old @shape)

  @edits.clear()
  @history = proof_only([@shape])
}

// The top node of each branch.
internal fn Forest.branches(self) -> [Size] {
  proved require @is_sound()

  @members[@site.hub].children
}

// A node and everything below it, with each parent before its children.
internal fn Forest.subtree(self, top: Size) -> List<Size> {
  proved require (@is_sound() or @is_wired()) and @shape.has(top)
  claim never panics
  claim terminates
  claim @shape.lists_subtree(top, result)

  var nodes: List<Size> = [top], next = 0
  while next < nodes.size {
    invariant @shape.has_walked(top, nodes, next)
    decreases @members.size - next

    proof {
      shapes.walk_is_short(@shape, top, nodes, next)
      children_are_listed(self, nodes[next])
      shapes.walk_goes_on(@shape, top, nodes, next, @members[nodes[next]].children)
    }

    nodes.extend(@members[nodes[next]].children)
    next += 1
  }

  proof shapes.walk_is_complete(@shape, top, nodes)
  nodes
}

// The nodes whose links lead from this one up to the hub, or to the top of its loose piece.
internal fn Forest.way_up(self, node: Size) -> List<Size> {
  proved require (@is_sound() or @is_wired()) and @shape.has(node)
  claim never panics
  claim terminates
  claim result.size == @shape.level(node) and (result.size == 0 or result[0] == node)
  claim every i, above in result {
    @shape.is_under(node, above) and @shape.level(above) == result.size - i
  }

  claim every i in 1..result.size { result[i] == @shape.parent(result[i - 1]) }

  var path = List<Size>(), at = node
  while @members[at].up is some(up) {
    invariant @shape.has(at)
      and @shape.is_under(node, at)
      and path.size + @shape.level(at) == @shape.level(node)
    invariant if path.size == 0 {
      at == node
    } else {
      path[0] == node and at == @shape.parent(path[path.size - 1])
    }

    invariant every i, above in path {
      @shape.is_under(node, above) and @shape.level(above) == @shape.level(node) - i
    }

    invariant every i in 1..path.size { path[i] == @shape.parent(path[i - 1]) }
    decreases @shape.level(at)

    proof shapes.parent_is_above(@shape, node, at)
    path.push(at)
    at = up.node
  }

  path
}

// This is negative if the node has too many links.
internal fn Forest.free_sockets(self, node: Size) -> Int {
  proved require @is_sound() and @shape.has(node)
  claim never panics
  claim result == @shape.free_sockets(node)

  member = @members[node]
  @site.sockets[node] - member.children.size - Int(member.up is not none)
}

// A node whose link to its parent clashes with this link, if there is one.
internal fn Forest.clashing_node(self, link: Size) -> Size? {
  proved require @is_sound() and link < @site.problem.links.size
  claim never panics
  claim terminates
  claim (result is none) == @shape.is_clear(link)
  claim if result is some(node) { @shape.rules_out(node, link) }

  proof clear_means_none_is_built(self, link)
  other = try @site.clashing[link].first_among(@built)
  Link { a, b, .. } = @site.links[other]
  if @members[a].up?.link == other { a } else { b }
}

internal fn Forest.is_clear(self, link: Size) -> Bool {
  proved require @is_sound() and link < @site.problem.links.size
  claim never panics
  claim terminates
  claim result == @shape.is_clear(link)

  proof clear_means_none_is_built(self, link)
  not @site.clashing[link].has_any(@built)
}

// What a node's link to its parent costs, or 0 if it has none.
internal fn Forest.uplink_cost(self, node: Size) -> Int {
  proved require @is_sound() and @shape.has(node)
  claim never panics
  claim result >= 0

  member = @members[node]
  up = member.up else return 0
  proof shapes.recabling_fits(@shape, node, member.load)
  up.charge.cost(@site.price(member.load))
}

// Whether every node is attached.
internal fn Forest.is_full(self) -> Bool {
  proved require @is_sound()
  claim result == every node in 0..@shape.size() { @shape.is_attached(node) }

  @members.all(member => member.is_attached)
}

// The number of nodes that have a link to a parent.
pub fn Forest.connected_count(self) -> Size { @members.count(member => member.up is not none) }

// The highest quote among the links in use, or 0 if they have none.
pub fn Forest.dearest_quote(self) -> Int {
  claim never panics
  claim terminates

  @members.map(member => member.up?.charge.quote else 0).max() else 0
}

// What it costs to change the load on a link, by the change of cable that it calls for.
internal fn Forest.recabling_cost(self, link: Neighbor, old_load: Int, new_load: Int) -> Int {
  spec before = link_cost(@site, link.charge, old_load)
  spec after = link_cost(@site, link.charge, new_load)
  proved require old_load <= @site.capacity and new_load <= @site.capacity
  proved require 0 <= before <= Int.max_value() and 0 <= after <= Int.max_value()
  claim never panics
  claim result == after - before

  link.charge.length * (@site.price(new_load) - @site.price(old_load))
}

fn Forest.undo_cut(edit self, node: Size, up: Neighbor) {
  proved require @is_wired() and has_labels(@shape, @members) and @history.size > 0
  proved require undoes(:cut(node, up), @shape, @history[@history.size - 1])
  claim @is_wired()
    and has_labels(@shape, @members)
    and identical(@shape, (old @history)[old @history.size - 1])

  spec before = self
  proof shapes.link_is_within_capacity(@shape, node, up.node, up.link, up.charge)
  @link(node, up)
  prove every other in 0..@members.size {
    @shape.is_under(other, node) or is_labeled(@shape, @members, other)
  } by {
    shapes.root_after_link(before.shape, node, up.node, up.link, up.charge, other)
    prove not before.shape.is_under(other, node)
  }

  @relabel(node)
}

fn Forest.undo_hang(edit self, hanging: Hanging) {
  proved require @is_wired() and has_labels(@shape, @members) and @history.size > 0
  proved require undoes(:hung(hanging), @shape, @history[@history.size - 1])
  claim @is_wired()
    and has_labels(@shape, @members)
    and identical(@shape, (old @history)[old @history.size - 1])

  spec before = self
  _ = @unlink(hanging.node)
  spec apart = @shape
  prove apart.is_loose(hanging.node) and apart.has(hanging.former_top)
  prove apart.root(hanging.former_top) == hanging.node
  @make_top(hanging.former_top)
  prove every other in 0..@members.size {
    @shape.is_under(other, hanging.former_top) or is_labeled(@shape, @members, other)
  } by {
    shapes.node_after_turn(apart, hanging.former_top, other)
    shapes.uplink_after_turn(apart, hanging.former_top, other)
    prove is_labeled(before.shape, before.members, other)
    prove @shape.root(other) != hanging.former_top and apart.root(other) != hanging.node
    shapes.root_after_cut(before.shape, hanging.node, other)
    prove not before.shape.is_under(other, hanging.node)
    prove @shape.at(other) == before.shape.at(other)
  }

  @relabel(hanging.former_top)
}

fn Forest.link(edit self, node: Size, up: Neighbor) {
  proved require @is_wired() and @shape.can_link(node, up.node, up.link, up.charge)
  proved require @shape.has_room(up.node, @shape.load(node))
  claim never panics
  claim terminates
  claim @is_wired() and identical(@shape, old @shape.link(node, up.node, up.link, up.charge))
  claim same_labels(old @members, @members)

  spec before = self
  proof {
    cost_of_fits(@shape, @members)
    shapes.link_is_within_capacity(@shape, node, up.node, up.link, up.charge)
  }

  @shape = proof_only(@shape.link(node, up.node, up.link, up.charge))
  load = @members[node].load
  @built.add(up.link)
  proof built_after_link(before.shape, before.built, @built, node, up)
  @members[node].up = up
  @members[node].position = @members[up.node].children.size
  @members[up.node].children.push(node)
  prove has_children(@shape, @members) by {
    unfold has_children(before.shape, before.members)
    unfold has_children(@shape, @members)
  }

  proof cost_of_fits(@shape, @members)
  prove cost_of(@site, @members) == @cost + link_cost(@site, up.charge, load)
  proof unfold link_cost(@site, up.charge, load)
  @cost += up.charge.cost(@site.price(load))
  @add_load(up.node, load)
}

fn Forest.unlink(edit self, node: Size) -> Neighbor {
  proved require @is_wired() and not @shape.is_root(node)
  claim never panics
  claim terminates
  claim @is_wired() and identical(@shape, old @shape.cut(node))
  claim same_labels(old @members, @members) and (old @members)[node].up == result

  spec before = self
  proof {
    cost_of_fits(@shape, @members)
    shapes.cut_is_within_capacity(@shape, node)
    unfold has_children(@shape, @members)
  }

  @shape = proof_only(@shape.cut(node))
  load = @members[node].load
  up = @members[node].up.take() else panic("only a node that has a parent is cut")
  @built.remove(up.link)
  proof built_after_cut(before.shape, before.built, @built, node)
  position = @members[node].position
  _ = @members[up.node].children.swap_remove(position)
  if @members[up.node].children.get(position) is some(moved) { @members[moved].position = position }
  prove has_children(@shape, @members) by { unfold has_children(@shape, @members) }
  proof cost_of_fits(@shape, @members)
  prove cost_of(@site, @members) == @cost - link_cost(@site, up.charge, load)
  proof unfold link_cost(@site, up.charge, load)
  @cost -= up.charge.cost(@site.price(load))
  @add_load(up.node, -load)
  up
}

// Adds to the load of a node and of those above it.
fn Forest.add_load(edit self, node: Size, extra: Int) {
  proved require identical(@shape.site, @site) and @shape.has(node) and @shape.is_within_capacity()
  proved require has_uplinks(@shape, @members) and has_children(@shape, @members)
  proved require has_built(@shape, @built)
  proved require lacks_load(@shape, @members, node, extra) and @cost == cost_of(@site, @members)
  claim never panics
  claim terminates
  claim @is_wired() and same_labels(old @members, @members) and identical(@shape, old @shape)

  var at = node
  while at != @site.hub {
    invariant @shape.has(at) and has_uplinks(@shape, @members)
    invariant same_labels(old @members, @members) and same_children(old @members, @members)
    invariant lacks_load(@shape, @members, at, extra) and @cost == cost_of(@site, @members)
    decreases @shape.level(at)

    proof shapes.load_fits(@shape, at)
    load = @members[at].load
    @members[at].load = load + extra
    up = @members[at].up else break
    proof cost_of_fits(@shape, @members)
    @cost += @recabling_cost(up, load, load + extra)
    at = up.node
  }

  proof {
    cost_of_fits(@shape, @members)
    children_stay(@shape, old @members, @members)
  }
}

// Makes a node the top of its loose piece, by reversing the links above it.
fn Forest.make_top(edit self, node: Size) {
  proved require @is_wired() and @shape.is_loose(@shape.root(node))
  claim never panics
  claim terminates
  claim @is_wired()
    and identical(@shape, old @shape.turned(node))
    and same_labels(old @members, @members)

  spec start = @shape
  spec var top = start.root(node)
  proof unfold start.turned(top)

  // Going down from the old top, each node's parent is the top by the time it's reached.
  path = @way_up(node)
  for at, child in reverse path {
    invariant @is_wired()
      and identical(@shape, start.turned(top))
      and same_labels(old @members, @members)
    invariant top == if at == 0 { node } else { start.parent(path[at - 1]) }

    proof {
      shapes.last_step_of_turn(start, child)
      shapes.a_flip_has_room(@shape, child)
    }

    spec top = child
    up = @unlink(child)
    @link(up.node, Neighbor { ..up, node: child })
  }
}

// Works out top, is_attached and depth again, for a node and everything below it.
fn Forest.relabel(edit self, first: Size) {
  proved require @is_wired() and @shape.has(first) and first != @site.hub
  proved require every node in 0..@members.size {
    @shape.is_under(node, first) or is_labeled(@shape, @members, node)
  }

  claim never panics
  claim terminates
  claim @is_wired() and has_labels(@shape, @members) and identical(@shape, old @shape)

  nodes = @subtree(first)
  for done, node in nodes {
    invariant same_wiring(old @members, @members)
    invariant every other in 0..@members.size {
      nodes[done..].has(other) or is_labeled(@shape, @members, other)
    }

    proof shapes.level_is_small(@shape, node)
    prove @shape.is_root(node) or is_labeled(@shape, @members, @shape.parent(node))
    prove every other in 0..@members.size {
      if @shape.parent(other) == node { nodes[done + 1..].has(other) }
    }

    (top, is_attached, depth) = match @members[node].up {
      none => (node, false, 0)
      some(up) => {
        parent = @members[up.node]
        (if up.node == @site.hub { node } else { parent.top }, parent.is_attached, parent.depth + 1)
      }
    }

    edit member = @members[node]
    member.top = top
    member.is_attached = is_attached
    member.depth = depth
  }

  proof children_stay(@shape, old @members, @members)
}
