import ../branchtree { Link, Node, Problem }
import ./samples { cables_of }

type Position = Int where 0 <= it < 6
type Step = cut(Position) | hang(Position, Position)

// Six nodes of different loads, with a link between every two, and three prices.
fn loose_forest() -> Forest {
  var links = List<Link>()
  for a in 0..6 {
    for b in 0..a { links.push(Link { a, b, length: 7 * a + b }) }
  }

  Forest(Site(Problem {
    nodes: List.filled_by(6, node => Node { load: node + 1 }),
    links,
    cables: cables_of([(4, 1), (9, 3), (20, 7)]),
  }))
}

// Does nothing if the step makes no sense in this forest.
fn Forest.take_step(edit self, step: Step) {
  match step {
    :cut(node) => if @members[node].up is not none { @cut(node) }
    :hang(node, parent) => {
      if @members[node].is_attached or @members[node].top == @members[parent].top { return }
      up = @site.neighbors[node].first_where(up => up.node == parent) else panic("all are linked")
      @hang(node, up)
    }
  }
}

// A node and those above it, found from the links to parents alone.
fn Forest.ancestry(self, node: Size) -> List<Size> {
  up = @members[node].up else return [node]
  [node] + @ancestry(up.node)
}

fn Forest.expect_consistent(self) {
  var cost = 0
  for node in 1..6 {
    member = @members[node]
    way = @ancestry(node)
    var load = 0, children = List<Size>()
    for other in 1..6 {
      if @ancestry(other).has(node) { load += other + 1 }
      if @members[other].up?.node == node { children.push(other) }
    }

    expect member.load == load and member.children.sorted() == children
    expect member.is_attached == way.has(0) and member.depth == way.size - 1
    expect way.last_where(above => above != 0) == member.top
    if member.up is some(up) {
      expect @site.neighbors[node].has(up)
      cost += up.charge.length * @site.price(load)
    }
  }

  expect @cost == cost
}

test "every edit keeps the forest consistent, and can be undone" (
  kept: List<Step>,
  undone: List<Step>,
) {
  var forest = loose_forest()
  for step in kept {
    forest.take_step(step)
    forest.expect_consistent()
  }

  before = forest.members.map(member => member.up)
  checkpoint = forest.checkpoint()
  for step in undone { forest.take_step(step) }
  forest.undo_to(checkpoint)
  forest.expect_consistent()
  expect forest.members.map(member => member.up) == before
}

test "a chain that's hung by its far end is turned around" {
  var forest = loose_forest()
  forest.take_step(:hang(2, 1))
  forest.take_step(:hang(3, 2))
  forest.take_step(:hang(3, 0))
  expect forest.ancestry(1) == [1, 2, 3, 0]
  expect forest.branches() == [3] and forest.subtree(3) == [3, 2, 1]
  forest.expect_consistent()
}
