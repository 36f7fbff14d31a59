// The tree while it's being searched for: the branches that hang from the hub, and loose pieces
// that hang from nothing. It keeps loads, depths and the cost up to date, and can undo its edits.
// It enforces no limits. That's the job of places.stet.

import ./site { Neighbor, Site }

pub data Member {
  // The link to its parent. It's none for the hub, and for the top of a loose piece.
  up: Neighbor? = none,
  children: List<Size> = [],
  // Where it is in its parent's children, so that a cut needn't search the hub's long list.
  position: Size = 0,
  // Its own load and that of everything below it. This is 0 for the hub.
  load: Int,
  // The top node of its branch or loose piece.
  top: Size,
  // Whether it has a path to the hub, and how many links that has.
  is_attached: Bool = false,
  depth: Int = 0,
}

type Edit = cut(Size, Neighbor) | hung(Hanging)
data Hanging { node: Size, former_top: Size }

pub type Forest {
  pub readonly site: Site,
  pub readonly members: List<Member>,
  // The cost of every link in use, including those inside loose pieces.
  pub readonly cost: Int = 0,
  edits: List<Edit> = [],
}

// Every node but the hub starts as a loose piece of its own.
pub fn Forest.new(take site: Site) -> Forest {
  var members =
    List.filled_by(site.node_count(), node => { Member { load: site.loads[node], top: node } })

  members[site.hub] = Member { load: 0, top: site.hub, is_attached: true }
  Forest { site, members }
}

// Removes a node's link to its parent, which makes it the top of a loose piece.
pub fn Forest.cut(edit self, node: Size) {
  up = @unlink(node)
  @relabel(node)
  @edits.push(:cut(node, up))
}

// Hangs the loose piece that a node is in from one of that node's neighbors.
pub fn Forest.hang(edit self, node: Size, up: Neighbor) {
  require not @members[node].is_attached, @members[up.node].top != @members[node].top

  @edits.push(:hung(Hanging { node, former_top: @members[node].top }))
  @make_top(node)
  @link(node, up)
  @relabel(node)
}

// Returns a point that undo_to can go back to, until the next commit.
pub fn Forest.checkpoint(self) -> Size { @edits.size }

pub fn Forest.undo_to(edit self, checkpoint: Size) {
  while @edits.size > checkpoint and @edits.pop() is some(last) {
    match last {
      :cut(node, up) => {
        @link(node, up)
        @relabel(node)
      }
      :hung(hanging) => {
        _ = @unlink(hanging.node)
        @make_top(hanging.former_top)
        @relabel(hanging.former_top)
      }
    }
  }
}

// Makes the edits so far permanent.
pub fn Forest.commit(edit self) { @edits.clear() }

// The top node of each branch.
pub fn Forest.branches(self) -> [Size] { @members[@site.hub].children }

// A node and everything below it, with each parent before its children.
pub fn Forest.subtree(self, top: Size) -> List<Size> {
  var nodes: List<Size> = [top], next = 0
  while next < nodes.size {
    nodes.extend(@members[nodes[next]].children)
    next += 1
  }

  nodes
}

// The nodes whose links lead from this one up to the hub, or to the top of its loose piece.
pub fn Forest.way_up(self, node: Size) -> List<Size> {
  var path = List<Size>(), at = node
  while @members[at].up is some(up) {
    path.push(at)
    at = up.node
  }

  path
}

// This is negative if the node has too many links.
pub fn Forest.free_sockets(self, node: Size) -> Int {
  member = @members[node]
  @site.sockets[node] - member.children.size - Int(member.up is not none)
}

// What it costs to change the load on a link, by the change of cable that it calls for.
pub fn Forest.recabling_cost(self, link: Neighbor, old_load: Int, new_load: Int) -> Int {
  link.length * (@site.price(new_load) - @site.price(old_load))
}

fn Forest.link(edit self, node: Size, up: Neighbor) {
  load = @members[node].load
  @members[node].up = up
  @members[node].position = @members[up.node].children.size
  @members[up.node].children.push(node)
  @cost += up.length * @site.price(load)
  @add_load(up.node, load)
}

fn Forest.unlink(edit self, node: Size) -> Neighbor {
  load = @members[node].load
  up = @members[node].up.take() else panic("only a node that has a parent is cut")
  position = @members[node].position
  _ = @members[up.node].children.swap_remove(position)
  if @members[up.node].children.get(position) is some(moved) { @members[moved].position = position }
  @cost -= up.length * @site.price(load)
  @add_load(up.node, -load)
  up
}

// Adds to the load of a node and of those above it.
fn Forest.add_load(edit self, node: Size, extra: Int) {
  var at = node
  while at != @site.hub {
    load = @members[at].load
    @members[at].load = load + extra
    up = @members[at].up else return
    @cost += @recabling_cost(up, load, load + extra)
    at = up.node
  }
}

// Makes a node the top of its loose piece, by reversing the links above it.
fn Forest.make_top(edit self, node: Size) {
  // Going down from the old top, each node's parent is the top by the time it's reached.
  for child in reverse @way_up(node) {
    up = @unlink(child)
    @link(up.node, Neighbor { ..up, node: child })
  }
}

// Works out top, is_attached and depth again, for a node and everything below it.
fn Forest.relabel(edit self, first: Size) {
  for node in @subtree(first) {
    (top, is_attached, depth) = match @members[node].up {
      none => (node, false, 0)
      some(up) => {
        parent = @members[up.node]
        (if up.node == @site.hub { node } else { parent.top }, parent.is_attached, parent.depth + 1)
      }
    }

    edit member = @members[node]
    member.top = top
    member.is_attached = is_attached
    member.depth = depth
  }
}
