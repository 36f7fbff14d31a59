// Why no tree is shorter than the links that Kruskal's method takes.
//
// Take any rival tree, and call the node of each group that's nearest to the rival's hub its
// leader. When a link merges two groups, one node stops being a leader. That node's uplink left its
// group, so it's no shorter than the link. So each link that's taken is paid for by an uplink of
// its own.

part of bound

// The lowest node that the first `done` links join to this one.
spec fn group_of(links: [Link], done: Int, node: Int) -> Int {
  if not 0 < done <= links.size { return node }
  a = group_of(links, done - 1, links[done - 1].a)
  b = group_of(links, done - 1, links[done - 1].b)
  group = group_of(links, done - 1, node)
  if group == a or group == b { min(a, b) } else { group }
}

spec fn is_joined(links: [Link], done: Int, link: Link) -> Bool {
  group_of(links, done, link.a) == group_of(links, done, link.b)
}

// The total length of those of the first `done` links that merged two groups.
spec fn length_taken(links: [Link], done: Int) -> Int {
  claim result >= 0

  if not 0 < done <= links.size { return 0 }
  last = links[done - 1]
  length_taken(links, done - 1) + if is_joined(links, done - 1, last) { 0 } else { last.length }
}

spec fn is_nearer(rival: Tree, a: Int, b: Int) -> Bool {
  rules.depth_of(rival, a) < rules.depth_of(rival, b)
}

// The leader of a node's group.
spec fn leader_of(rival: Tree, links: [Link], done: Int, node: Int) -> Int {
  if not 0 < done <= links.size { return node }
  a = leader_of(rival, links, done - 1, links[done - 1].a)
  b = leader_of(rival, links, done - 1, links[done - 1].b)
  leader = leader_of(rival, links, done - 1, node)
  if leader != a and leader != b { leader } else if is_nearer(rival, a, b) { a } else { b }
}

// What the uplinks of the leaders cost.
spec fn leaders_cost(rival: Tree, links: [Link], done: Int) -> Int {
  range_list(0, rival.uplinks.size).sum(node => cost_if_leader(rival, links, done, node))
}

spec fn cost_if_leader(rival: Tree, links: [Link], done: Int, node: Int) -> Int {
  claim result >= 0

  if leader_of(rival, links, done, node) != node { return 0 }
  rules.uplink_of(rival, node)?.cost else 0
}

proof fn length_only_grows(links: [Link], fewer: Int, more: Int) {
  require 0 <= fewer <= more <= links.size
  claim length_taken(links, fewer) <= length_taken(links, more)
}

proof fn done_links_are_joined(links: [Link], done: Int) {
  require 0 <= done <= links.size
  claim every link in links[..done] { is_joined(links, done, link) }
  decreases done

  if done > 0 { done_links_are_joined(links, done - 1) }
}

// The links are in order, have every link of the rival among them, and only join its nodes.
spec fn covers(problem: Problem, rival: Tree, links: [Link]) -> Bool {
  (every j in 0..links.size {
    every i in 0..j { links[i].length <= links[j].length }
  })
    and (every link in links {
      rules.is_connected(problem, rival, link.a) and rules.is_connected(problem, rival, link.b)
    })
    and every slot in rival.uplinks {
      if slot is some(uplink) {
        uplink.link < problem.links.size and links.has(problem.links[uplink.link])
      }
    }
}

proof fn leaders_stand_for_groups(problem: Problem, rival: Tree, links: [Link], done: Int) {
  require 0 <= done <= links.size
  require every link in links {
    rules.is_connected(problem, rival, link.a) and rules.is_connected(problem, rival, link.b)
  }

  claim every a: Size, b: Size {
    (leader_of(rival, links, done, a) == leader_of(rival, links, done, b))
      == (group_of(links, done, a) == group_of(links, done, b))
  }

  claim every node: Size {
    leader = leader_of(rival, links, done, node)
    0 <= leader <= 1 << 56
      and leader_of(rival, links, done, leader) == leader
      and not is_nearer(rival, node, leader)
      and rules.is_connected(problem, rival, leader) == rules.is_connected(problem, rival, node)
  }

  decreases done

  if done > 0 { leaders_stand_for_groups(problem, rival, links, done - 1) }
}

proof fn taken_links_are_paid_for(
  problem: Problem,
  rival: Tree,
  links: [Link],
  price: Int,
  done: Int,
) {
  require rules.hangs_from_hub(problem, rival),
    rules.costs_add_up(problem, rival),
    covers(problem, rival, links)
  require 0 <= done <= links.size,
    price >= 0,
    every cable in problem.cables { price <= cable.price }
  claim length_taken(links, done) * price + leaders_cost(rival, links, done)
    <= leaders_cost(rival, links, 0)
  decreases done

  if done == 0 { return }
  taken_links_are_paid_for(problem, rival, links, price, done - 1)
  leaders_stand_for_groups(problem, rival, links, done - 1)
  link = links[done - 1]
  a = leader_of(rival, links, done - 1, link.a)
  b = leader_of(rival, links, done - 1, link.b)
  nodes = range_list(0, rival.uplinks.size)
  if a == b {
    sum_same(
      nodes,
      node => cost_if_leader(rival, links, done, node),
      node => cost_if_leader(rival, links, done - 1, node),
    )
    return
  }

  loser = if is_nearer(rival, a, b) { b } else { a }
  prove loser != problem.hub
  if rules.uplink_of(rival, loser) is some(uplink) {
    own = problem.links[uplink.link]

    // No node of the loser's group is nearer to the hub, so its parent is in another.
    prove is_nearer(rival, uplink.parent, loser)
    prove not is_joined(links, done - 1, own)
    done_links_are_joined(links, done - 1)
    prove own.length >= link.length
    prove uplink.cost >= link.length * price
  }

  sum_differs_at(
    nodes,
    loser,
    node => cost_if_leader(rival, links, done, node),
    node => cost_if_leader(rival, links, done - 1, node),
  )
}

proof fn no_rival_is_cheaper(problem: Problem, rival: Tree, links: [Link], price: Int) {
  require rules.hangs_from_hub(problem, rival),
    rules.costs_add_up(problem, rival),
    covers(problem, rival, links)
  require price >= 0, every cable in problem.cables { price <= cable.price }
  claim length_taken(links, links.size) * price <= rival.cost

  taken_links_are_paid_for(problem, rival, links, price, links.size)
  prove leaders_cost(rival, links, 0) == rival.cost
}
