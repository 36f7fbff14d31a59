// What it means for a Forest's fields to agree with its shape.

part of forest

// This holds between any two calls of a Forest's public methods.
pub spec fn Forest.is_sound(self) -> Bool {
  opaque

  claim if result {
    identical(@shape.site, @site)
      and @members.size == @shape.size()
      and @cost == @shape.cost()
      and @shape.is_within_capacity()
  }

  claim if result {
    @history.size == @checkpoint_now() + 1 and identical(@history[@checkpoint_now()], @shape)
  }

  @is_wired()
    and has_labels(@shape, @members)
    and is_history(@history, @edits)
    and identical(@history[@edits.size], @shape)
}

pub spec fn Forest.checkpoint_now(self) -> Int { @edits.size }

// Whether nothing has been committed since the earlier forest, so that undo_to can go back to it.
pub spec fn Forest.follows(self, earlier: Forest) -> Bool {
  @history.size >= earlier.history.size
    and identical(@history[..earlier.history.size], earlier.history[..])
}

// All but the labels and the history, which are brought up to date last.
pub spec fn Forest.is_wired(self) -> Bool {
  identical(@shape.site, @site)
    and @members.size == @shape.size()
    and has_uplinks(@shape, @members)
    and has_children(@shape, @members)
    and has_loads(@shape, @members)
    and has_built(@shape, @built)
    and @cost == @shape.cost()
    and @shape.is_within_capacity()
}

pub spec fn has_uplinks(shape: Shape, members: [Member]) -> Bool {
  members.size == shape.size() and every node, member in members { has_uplink(shape, member, node) }
}

pub spec fn has_uplink(shape: Shape, member: Member, node: Int) -> Bool {
  spot = shape.at(node)
  match member.up {
    none => spot.parent < 0
    some(up) => up.node == spot.parent and up.link == spot.link and up.charge == spot.charge
  }
}

pub spec fn has_children(shape: Shape, members: [Member]) -> Bool {
  opaque

  members.size == shape.size()
    and (every node, member in members { member.children.size == shape.child_count(node) })
    and (every node, member in members {
      every position, child in member.children {
        shape.has(child) and shape.parent(child) == node and members[child].position == position
      }
    })
    and every node, member in members {
      shape.is_root(node)
        or (member.position < members[shape.parent(node)].children.size
          and members[shape.parent(node)].children[member.position] == node)
    }
}

pub spec fn has_loads(shape: Shape, members: [Member]) -> Bool {
  every node, member in members {
    member.load == if node == shape.site.hub { 0 } else { shape.load(node) }
  }
}

pub spec fn has_built(shape: Shape, built: BitSet) -> Bool {
  opaque

  (every node in 0..shape.size() { shape.is_root(node) or built.has(shape.at(node).link) })
    and every link: Int {
      if built.has(link) { is_in_use(shape, link) }
    }
}

// Whether either end of a link hangs by it.
spec fn is_in_use(shape: Shape, link: Int) -> Bool {
  if not 0 <= link < shape.site.problem.links.size { return false }
  Link { a, b, .. } = shape.site.problem.links[link]
  (not shape.is_root(a) and shape.at(a).link == link)
    or (not shape.is_root(b) and shape.at(b).link == link)
}

proof fn built_after_link(shape: Shape, before: BitSet, after: BitSet, node: Int, up: Neighbor) {
  require has_built(shape, before), shape.can_link(node, up.node, up.link, up.charge)
  require every link: Int { after.has(link) == (link == up.link or before.has(link)) }
  claim has_built(shape.link(node, up.node, up.link, up.charge), after)
}

proof fn built_after_cut(shape: Shape, before: BitSet, after: BitSet, node: Int) {
  require has_built(shape, before), not shape.is_root(node)
  require every link: Int {
    after.has(link) == (link != shape.at(node).link and before.has(link))
  }

  claim has_built(shape.cut(node), after)
}

// Whether the loads are right, except that those from this node upward have yet to gain `extra`.
spec fn lacks_load(shape: Shape, members: [Member], node: Int, extra: Int) -> Bool {
  every other, member in members {
    (shape.is_root(other) or member.load <= shape.site.capacity)
      and member.load
        == if other == shape.site.hub {
          0
        } else {
          shape.load(other) - if shape.is_under(node, other) { extra } else { 0 }
        }
  }
}

spec fn has_labels(shape: Shape, members: [Member]) -> Bool {
  opaque

  every node in 0..members.size { is_labeled(shape, members, node) }
}

spec fn is_labeled(shape: Shape, members: [Member], node: Int) -> Bool {
  if not 0 <= node < members.size { return false }
  (member, parent) = (members[node], shape.parent(node))
  member.is_attached == shape.is_attached(node)
    and member.depth == shape.level(node)
    and member.top
      == if parent == shape.site.hub or not 0 <= parent < members.size {
        node
      } else {
        members[parent].top
      }
}

// Whether the two lists differ in nothing but their labels.
spec fn same_wiring(a: [Member], b: [Member]) -> Bool {
  a.size == b.size and every node in 0..a.size {
    a[node].up == b[node].up
      and a[node].load == b[node].load
      and a[node].position == b[node].position
      and identical(a[node].children, b[node].children)
  }
}

spec fn same_labels(a: [Member], b: [Member]) -> Bool {
  a.size == b.size and every node in 0..a.size {
    a[node].top == b[node].top
      and a[node].is_attached == b[node].is_attached
      and a[node].depth == b[node].depth
  }
}

spec fn same_children(a: [Member], b: [Member]) -> Bool {
  a.size == b.size and every node in 0..a.size {
    a[node].position == b[node].position and identical(a[node].children, b[node].children)
  }
}

// The shapes before and after each edit.
spec fn is_history(history: [Shape], edits: [Edit]) -> Bool {
  history.size == edits.size + 1
    and every i in 0..edits.size { undoes(edits[i], history[i + 1], history[i]) }
}

spec fn undoes(last: Edit, after: Shape, before: Shape) -> Bool {
  opaque

  before.is_within_capacity() and match last {
    :cut(node, up) => after.can_link(node, up.node, up.link, up.charge)
      and identical(after.link(node, up.node, up.link, up.charge), before)
    :hung(hanging) => not after.is_root(hanging.node)
      and after.cut(hanging.node).root(hanging.former_top) == hanging.node
      and identical(after.cut(hanging.node).turned(hanging.former_top), before)
  }
}

// The cost of the links at the loads that the members have now.
spec fn cost_of(site: Site, members: [Member]) -> Int {
  members.sum(member => link_cost(site, member.up?.charge else Charge {}, member.load))
}

proof fn cost_of_fits(shape: Shape, members: [Member]) {
  require has_uplinks(shape, members)
  claim 0 <= cost_of(shape.site, members) <= Int.max_value()
  claim if has_loads(shape, members) { cost_of(shape.site, members) == shape.cost() }

  costs =
    members.map(member => link_cost(shape.site, member.up?.charge else Charge {}, member.load))
  shapes.costs_fit(shape.site, costs)
}

proof fn children_stay(shape: Shape, before: [Member], after: [Member]) {
  require has_children(shape, before), same_children(before, after)
  claim has_children(shape, after)
}

pub proof fn children_are_listed(forest: Forest, node: Int) {
  require forest.is_sound() or forest.is_wired(), forest.shape.has(node)
  claim forest.shape.lists_children(node, forest.members[node].children)
  claim every child in forest.members[node].children {
    forest.shape.has(child) and forest.shape.parent(child) == node
  }

  claim forest.members[node].children.size == forest.shape.child_count(node)
}

// What a member's fields hold.
pub proof fn member_is_true(forest: Forest, node: Int) {
  about forest.is_sound(), forest.members[node]
  claim if forest.is_sound() and forest.shape.has(node) {
    member = forest.members[node]
    has_uplink(forest.shape, member, node)
      and member.load == (if node == forest.site.hub { 0 } else { forest.shape.load(node) })
      and member.is_attached == forest.shape.is_attached(node)
      and member.depth == forest.shape.level(node)
  }
}

// A member's top is the last node on its way up, other than the hub.
pub proof fn top_is_true(forest: Forest, node: Int) {
  require forest.is_sound(), forest.shape.has(node)

  spec top = forest.members[node].top
  claim forest.shape.has(top)
    and forest.shape.is_under(node, top)
    and (top == forest.site.hub) == (node == forest.site.hub)
  claim forest.shape.is_root(top) or forest.shape.parent(top) == forest.site.hub

  decreases forest.shape.level(node)

  if not forest.shape.is_root(node) { top_is_true(forest, forest.shape.parent(node)) }
}

pub proof fn loose_top_is_root(forest: Forest, node: Int) {
  require forest.is_sound(), forest.shape.has(node), not forest.shape.is_attached(node)
  claim forest.members[node].top == forest.shape.root(node)

  top_is_true(forest, node)
  shapes.shares_its_root(forest.shape, node, forest.members[node].top)
}

proof fn clear_means_none_is_built(forest: Forest, link: Int) {
  spec site = forest.site

  require forest.is_sound(), 0 <= link < site.problem.links.size

  claim link < site.clashing.size and identical(site.links[..], site.problem.links[..])
  claim every other: Int {
    if site.clashing[link].has(other) and forest.built.has(other) {
      is_in_use(forest.shape, other) and rules.is_clash(site.clashes, link, other)
    }
  }

  claim every ends in site.links { forest.shape.has(ends.a) and forest.shape.has(ends.b) }
  claim forest.shape.is_clear(link) == every other: Int {
    not (site.clashing[link].has(other) and forest.built.has(other))
  }

  unfold knows_the_clashes(site.problem, site.clashes, site.links, site.clashing)
}
