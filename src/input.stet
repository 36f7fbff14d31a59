// Refuses the problems that the rest of the package can't work on.

import ../branchtree { BadClash, BadProblem, BadQuote, Clash, Problem, Quotes }
import ./rules

// A problem in which every position is in range, and no tree's load or cost overflows.
pub type Accepted {
  pub readonly problem: read Problem,
  pub readonly quotes: read Quotes,
  pub readonly clashes: [Clash],
}
  claim rules.is_acceptable(@problem, @quotes) and @problem.nodes.size < rules.node_limit
  claim rules.are_acceptable(@problem, @clashes)

pub fn accept(problem: Problem, quotes: Quotes) -> Accepted fails BadProblem {
  claim if succeeds {
    identical(result.problem, problem)
      and identical(result.quotes, quotes)
      and result.clashes.is_empty()
  }

  validate(problem, quotes)
  if problem.nodes.size >= rules.node_limit { too_many_nodes(problem) }
  Accepted { problem, quotes, clashes: [] }
}

pub fn Accepted.with_clashes(self, clashes: [Clash]) -> Accepted fails BadClash {
  claim never panics
  claim terminates
  claim succeeds == rules.are_acceptable(@problem, clashes)
  claim if fails reason { rules.is_wrong_among(@problem, clashes, reason) }
  claim if succeeds {
    identical(result.problem, @problem)
      and identical(result.quotes, @quotes)
      and identical(result.clashes, clashes)
  }

  for at, clash in clashes {
    if max(clash.first, clash.second) >= @problem.links.size { fail :unknown_link(at) }
    if clash.first == clash.second { fail :same_link(at) }
  }

  Accepted { problem: @problem, quotes: @quotes, clashes }
}

// The same quotes and clashes, for a problem that the search has made from this one.
internal fn Accepted.with_problem(self, problem: Problem) -> Accepted {
  proved require rules.is_acceptable(problem, @quotes)
  proved require problem.nodes.size == @problem.nodes.size
    and problem.links.size == @problem.links.size

  Accepted { problem, quotes: @quotes, clashes: @clashes }
}

pub fn validate_quotes(problem: Problem, quotes: Quotes) fails BadQuote {
  claim never panics
  claim terminates
  claim succeeds == rules.are_for_links(problem, quotes)
  claim if fails reason { rules.is_stray(problem, quotes, reason) }

  for link, _ in quotes {
    if link >= problem.links.size { fail BadQuote { link } }
  }
}

// This is the one panic that connect's claims allow. So many nodes would take hundreds of gigabytes
// to search.
fn too_many_nodes(problem: Problem) -> never {
  proved require problem.nodes.size >= 1 << 32

  panic("branchtree can't connect {problem.nodes.size} nodes, as that's 2^32 or more")
}

fn validate(problem: Problem, quotes: Quotes = Quotes()) fails BadProblem {
  claim never panics
  claim terminates
  claim succeeds == rules.is_acceptable(problem, quotes)
  claim if fails reason { rules.is_wrong_with(problem, quotes, reason) }

  node_count = problem.nodes.size
  if problem.hub >= node_count { fail :unknown_hub }
  if problem.links.find_where(link => max(link.a, link.b) >= node_count) is some(link) {
    fail :unknown_node(link)
  }

  highest_price = problem.cables.map(cable => cable.price).max() else fail :no_cables

  var total_load = 0
  for position, node in problem.nodes {
    invariant total_load == rules.load_of_first(problem, position)

    if position == problem.hub { continue }
    total_load = total_load.checked_add(node.load) else fail :loads_too_large
  }

  // A hub alone uses no link, so it costs nothing however long they are.
  if node_count == 1 { return }
  for position, link in problem.links {
    dearest =
      quotes.get(position) else link.length.checked_mul(highest_price) else fail :costs_too_large
    if dearest.checked_mul(node_count - 1) is none { fail :costs_too_large }
  }
}
