// Why no tree is cheaper than the links that Kruskal's method takes.
//
// Take any rival tree, and call the node of each group that's nearest to the rival's hub its
// leader. When a link merges two groups, one node stops being a leader. That node's uplink left its
// group, so it's no cheaper than the link. So each link that's taken is paid for by an uplink of
// its own.

part of bound

// The lowest node that the first `done` links join to this one.
spec fn group_of(links: [Span], done: Int, node: Int) -> Int {
  if not 0 < done <= links.size { return node }
  a = group_of(links, done - 1, links[done - 1].a)
  b = group_of(links, done - 1, links[done - 1].b)
  group = group_of(links, done - 1, node)
  if group == a or group == b { min(a, b) } else { group }
}

spec fn is_joined(links: [Span], done: Int, link: Span) -> Bool {
  group_of(links, done, link.a) == group_of(links, done, link.b)
}

// The total cost of those of the first `done` links that merged two groups.
spec fn cost_taken(links: [Span], done: Int) -> Int {
  claim result >= 0

  if not 0 < done <= links.size { return 0 }
  last = links[done - 1]
  cost_taken(links, done - 1) + if is_joined(links, done - 1, last) { 0 } else { last.cost }
}

spec fn is_nearer(rival: Tree, a: Int, b: Int) -> Bool {
  rules.depth_of(rival, a) < rules.depth_of(rival, b)
}

// The leader of a node's group.
spec fn leader_of(rival: Tree, links: [Span], done: Int, node: Int) -> Int {
  if not 0 < done <= links.size { return node }
  a = leader_of(rival, links, done - 1, links[done - 1].a)
  b = leader_of(rival, links, done - 1, links[done - 1].b)
  leader = leader_of(rival, links, done - 1, node)
  if leader != a and leader != b { leader } else if is_nearer(rival, a, b) { a } else { b }
}

// What the uplinks of the leaders cost.
spec fn leaders_cost(rival: Tree, links: [Span], done: Int) -> Int {
  range_list(0, rival.uplinks.size).sum(node => cost_if_leader(rival, links, done, node))
}

spec fn cost_if_leader(rival: Tree, links: [Span], done: Int, node: Int) -> Int {
  claim result >= 0

  if leader_of(rival, links, done, node) != node { return 0 }
  rules.uplink_of(rival, node)?.cost else 0
}

proof fn cost_only_grows(links: [Span], fewer: Int, more: Int) {
  require 0 <= fewer <= more <= links.size
  claim cost_taken(links, fewer) <= cost_taken(links, more)
}

proof fn done_links_are_joined(links: [Span], done: Int) {
  require 0 <= done <= links.size
  claim every link in links[..done] { is_joined(links, done, link) }
  decreases done

  if done > 0 { done_links_are_joined(links, done - 1) }
}

// The links are in order, have every link of the rival among them, and only join its nodes.
spec fn covers(problem: Problem, rival: Tree, links: [Span]) -> Bool {
  is_in_order(links)
    and (every link in links {
      rules.is_connected(problem, rival, link.a) and rules.is_connected(problem, rival, link.b)
    })
    and every node, slot in rival.uplinks {
      if slot is some(uplink) {
        any link in links { stands_for(link, node, uplink) }
      }
    }
}

// Whether a link joins a node to its parent, for no more than the node's uplink costs.
spec fn stands_for(link: Span, node: Int, uplink: Uplink) -> Bool {
  ((link.a == node and link.b == uplink.parent) or (link.b == node and link.a == uplink.parent))
    and link.cost <= uplink.cost
}

spec fn are_among(links: [Span], is_included: [Bool]) -> Bool {
  every link in links {
    link.a < is_included.size
      and link.b < is_included.size
      and is_included[link.a]
      and is_included[link.b]
  }
}

// Whether each of the problem's first `count` links that a tree could use has its span.
spec fn has_spans(
  problem: Problem,
  quotes: Quotes,
  is_included: [Bool],
  spans: [Span],
  count: Int,
) -> Bool {
  every at, link in problem.links {
    if at < count
        and link.a != link.b
        and is_included.get(link.a) == true
        and is_included.get(link.b) == true {
      any span in spans { is_span_of(span, link, quotes.get(at), problem.cables) }
    }
  }
}

spec fn is_span_of(span: Span, link: Link, quote: Amount?, cables: [Cable]) -> Bool {
  opaque

  span.a == link.a
    and span.b == link.b
    and every cable in cables { span.cost <= rules.cost_of_link(link, quote, cable) }
}

spec fn is_in_order(links: [Span]) -> Bool {
  every j in 0..links.size {
    every i in 0..j { links[i].cost <= links[j].cost }
  }
}

proof fn spans_cover(
  problem: Problem,
  quotes: Quotes,
  is_included: [Bool],
  links: [Span],
  rival: Tree,
) {
  require is_in_order(links), are_among(links, is_included)
  require has_spans(problem, quotes, is_included, links, problem.links.size)
  claim if rules.is_tree_over(problem, quotes, rival, is_included) { covers(problem, rival, links) }
}

proof fn leaders_stand_for_groups(problem: Problem, rival: Tree, links: [Span], done: Int) {
  require 0 <= done <= links.size
  require every link in links {
    rules.is_connected(problem, rival, link.a) and rules.is_connected(problem, rival, link.b)
  }

  claim every a: Size, b: Size {
    (leader_of(rival, links, done, a) == leader_of(rival, links, done, b))
      == (group_of(links, done, a) == group_of(links, done, b))
  }

  claim every node: Size {
    leader = leader_of(rival, links, done, node)
    0 <= leader <= 1 << 56
      and leader_of(rival, links, done, leader) == leader
      and not is_nearer(rival, node, leader)
      and rules.is_connected(problem, rival, leader) == rules.is_connected(problem, rival, node)
  }

  decreases done

  if done > 0 { leaders_stand_for_groups(problem, rival, links, done - 1) }
}

proof fn taken_links_are_paid_for(problem: Problem, rival: Tree, links: [Span], done: Int) {
  require rules.hangs_from_hub(problem, rival), covers(problem, rival, links)
  require 0 <= done <= links.size
  claim cost_taken(links, done) + leaders_cost(rival, links, done) <= leaders_cost(rival, links, 0)
  decreases done

  if done == 0 { return }
  taken_links_are_paid_for(problem, rival, links, done - 1)
  leaders_stand_for_groups(problem, rival, links, done - 1)
  link = links[done - 1]
  a = leader_of(rival, links, done - 1, link.a)
  b = leader_of(rival, links, done - 1, link.b)
  nodes = range_list(0, rival.uplinks.size)
  if a == b {
    sum_same(
      nodes,
      node => cost_if_leader(rival, links, done, node),
      node => cost_if_leader(rival, links, done - 1, node),
    )
    return
  }

  loser = if is_nearer(rival, a, b) { b } else { a }
  if rules.uplink_of(rival, loser) is some(uplink) {
    own = links.first_where(other => stands_for(other, loser, uplink)) else return

    // No node of the loser's group is nearer to the hub, so its parent is in another.
    prove is_nearer(rival, uplink.parent, loser)
    prove not is_joined(links, done - 1, own)
    done_links_are_joined(links, done - 1)

    // So its own link doesn't come before this one, and costs no less.
    prove own.cost >= link.cost
  }

  sum_differs_at(
    nodes,
    loser,
    node => cost_if_leader(rival, links, done, node),
    node => cost_if_leader(rival, links, done - 1, node),
  )
}

proof fn no_rival_is_cheaper(problem: Problem, quotes: Quotes, rival: Tree, links: [Span]) {
  require rules.hangs_from_hub(problem, rival),
    rules.costs_add_up(problem, quotes, rival),
    covers(problem, rival, links)
  claim cost_taken(links, links.size) <= rival.cost

  taken_links_are_paid_for(problem, rival, links, links.size)
  prove leaders_cost(rival, links, 0) == rival.cost
}
