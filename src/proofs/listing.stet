// Why a breadth-first walk lists each node of a subtree once, and so comes to an end.

part of shape

pub spec fn Shape.lists_children(self, node: Int, children: [Int]) -> Bool {
  opaque

  (every child in children { @has(child) and @parent(child) == node })
    and (every child in 0..@size() {
      if @parent(child) == node { children.has(child) }
    })
    and every j in 0..children.size {
      every i in 0..j { children[i] != children[j] }
    }
}

// Whether these are the nodes under `top`, each just once, and none before its parent.
pub spec fn Shape.lists_subtree(self, top: Int, nodes: [Int]) -> Bool {
  @starts_subtree(top, nodes) and every node in 0..@size() {
    if @is_under(node, top) { nodes.has(node) }
  }
}

pub spec fn Shape.starts_subtree(self, top: Int, nodes: [Int]) -> Bool {
  nodes.size > 0
    and nodes[0] == top
    and (every node in nodes { @has(node) and @is_under(node, top) })
    and every j in 0..nodes.size {
      every i in 0..j { nodes[i] != nodes[j] and @parent(nodes[i]) != nodes[j] }
    }
}

// Whether a walk from `top` has listed the children of its first `done` nodes, and no others.
pub spec fn Shape.has_walked(self, top: Int, nodes: [Int], done: Int) -> Bool {
  opaque

  @starts_subtree(top, nodes)
    and 0 <= done <= nodes.size
    and (every i in 1..nodes.size { nodes[..done].has(@parent(nodes[i])) })
    and every node in 0..@size() {
      if nodes[..done].has(@parent(node)) { nodes.has(node) }
    }
}

pub proof fn walk_goes_on(shape: Shape, top: Int, nodes: [Int], done: Int, children: [Int]) {
  require shape.has_walked(top, nodes, done), 0 <= done < nodes.size
  require shape.lists_children(nodes[done], children)
  claim shape.has_walked(top, nodes + children, done + 1)

  prove every child in children { child != top and shape.is_under(child, top) }

  // A node is only listed by its parent, which hadn't been walked yet.
  prove every child in children { not nodes.has(child) }
}

pub proof fn walk_is_short(shape: Shape, top: Int, nodes: [Int], done: Int) {
  require shape.has_walked(top, nodes, done)
  claim 0 <= done <= nodes.size <= shape.size()
  claim every node in nodes { shape.has(node) and shape.is_under(node, top) }

  pigeonhole_in_range(nodes, node => node, 0, shape.size())
}

pub proof fn walk_is_complete(shape: Shape, top: Int, nodes: [Int]) {
  require shape.has_walked(top, nodes, nodes.size)
  claim shape.lists_subtree(top, nodes)

  prove every node in 0..shape.size() {
    if shape.is_under(node, top) { nodes.has(node) }
  } by {
    walk_reaches(shape, top, nodes, node)
  }
}

proof fn walk_reaches(shape: Shape, top: Int, nodes: [Int], node: Int) {
  require nodes.has(top)
  require every other in 0..shape.size() {
    if nodes.has(shape.parent(other)) { nodes.has(other) }
  }

  claim if shape.is_under(node, top) { nodes.has(node) }
  decreases shape.level(node)

  if not shape.is_root(node) { walk_reaches(shape, top, nodes, shape.parent(node)) }
}
