// Runs the stages of the search in order, and reads the tree off the forest that they leave.

import ../branchtree { Problem, Tree, Uplink }
import ./bound
import ./cables
import ./forest { Forest, Member }
import ./growth
import ./improve
import ./room
import ./rules
import ./savings
import ./site { Site }

pub fn find_tree(problem: Problem) -> Tree {
  proved require rules.is_acceptable(problem)
  claim rules.bound_is_unbeaten(problem, result)

  var forest = Forest(Site(problem))
  savings.build_star(edit forest)

  // A node with no link to the hub has the most to save, so it's placed before any merge.
  growth.grow(edit forest)
  savings.merge_branches(edit forest)
  room.attach_the_rest(edit forest)

  // A cheaper tree may have room where the last one had none.
  loop {
    improve.improve(edit forest)
    if not growth.grow(edit forest) { break }
  }

  tree_of(problem, forest)
}

fn tree_of(problem: Problem, forest: Forest) -> Tree {
  claim rules.bound_is_unbeaten(problem, result)

  var unattached = List<Size>()
  for node, member in forest.members {
    if not member.is_attached { unattached.push(node) }
  }

  uplinks = forest.members.map(member => uplink_of(problem, member))
  is_connected =
    List.filled_by(uplinks.size, node => node == problem.hub or uplinks[node] is not none)
  tree = Tree {
    uplinks,
    unattached,
    cost: forest.cost,
    lower_bound: bound.lower_bound(problem, is_connected),
  }

  prove rules.connected_in(problem, tree) == is_connected
  tree
}

fn uplink_of(problem: Problem, member: Member) -> Uplink? {
  up = try member.up
  cable = cables.cheapest_for(problem.cables, member.load) else panic("no branch is overloaded")
  Uplink {
    parent: up.node,
    link: up.link,
    depth: member.depth,
    load: member.load,
    cable,
    cost: up.length * problem.cables[cable].price,
  }
}
