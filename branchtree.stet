// Connects nodes to a hub cheaply when each branch has a load limit, each node has few sockets and
// no chain may run too deep.

pub module

// `stet add` takes these lines, and not connect's claims, as showing that no guard can fail.
must only panic explicitly
must terminate

import ./src/check
import ./src/crossing_rules
import ./src/geometry
import ./src/input
import ./src/rules
import ./src/search

// A load, a length or a price, in whole units of the caller's choice.
pub type Amount = Int where it >= 0

// A node's links include the one toward the hub. With no max_links, it can have any number.
pub data Node { load: Amount = 0, max_links: Size? = none }

// A link that could be built, in either direction. Its ends are positions in the list of nodes.
pub data Link { a: Size, b: Size, length: Amount }

// A size of cable. Its price is for one unit of length.
pub data Cable { capacity: Amount, price: Amount }

pub data Problem {
  nodes: List<Node>,
  links: List<Link>,
  cables: List<Cable>,
  // The hub's position in nodes. Its own load crosses no link, so it counts toward no limit.
  hub: Size = 0,
  // The most that one link into the hub may carry. The largest cable limits that too.
  max_branch_load: Amount? = none,
  // The most links that may lie between a node and the hub.
  max_depth: Size? = none,
}

// Two links that can't both be built. They're positions in the list of links, in either order.
pub data Clash { first: Size, second: Size }

// What some links cost if they're built, whatever their lengths and cables. Each key is a position
// in the list of links.
pub type Quotes = Map<Size, Amount>

const no_quotes = Quotes()

// Where a node stands, in whole units. Each coordinate is from -1,000,000,000 to 1,000,000,000.
pub data Position { x: Int, y: Int }

// How a node is connected: by a link to its parent, which is one step nearer to the hub.
pub data Uplink {
  parent: Size,
  // A position in the problem's links.
  link: Size,
  // The number of links between the node and the hub, counting this one.
  depth: Size,
  // The node's own load, and that of every node behind it.
  load: Amount,
  // A position in the problem's cables.
  cable: Size,
  // The link's quote, or if it has none, its length times the cable's price.
  cost: Amount,
}

pub data Tree {
  // One for each of the problem's nodes. It's none for the hub and for the unattached nodes.
  uplinks: List<Uplink?>,
  // The nodes that no place was found for, in order. Another tree may have room for them.
  unattached: List<Size>,
  cost: Amount,
  // No tree over the same connected nodes costs less than this, whatever the limits.
  lower_bound: Amount,
}

// Why a problem was refused. `unknown_node` holds the position of the link that names one.
pub type BadProblem =
  | unknown_hub
  | unknown_node(Size)
  | no_cables
  | loads_too_large
  | costs_too_large

BadProblem is Shown {
  fn text(self) -> Text {
    match self {
      :unknown_hub => "the hub isn't one of the nodes"
      :unknown_node(link) => "link {link} ends at a node that doesn't exist"
      :no_cables => "there are no cables to choose from"
      :loads_too_large => "the total load doesn't fit in 63 bits, so use a larger unit"
      :costs_too_large => "a tree's cost might not fit in 63 bits, so use larger units"
    }
  }
}

// Why a list of clashes was refused. Each holds the position of the pair that's at fault.
pub type BadClash = unknown_link(Size) | same_link(Size)

BadClash is Shown {
  fn text(self) -> Text {
    match self {
      :unknown_link(pair) => "clash {pair} names a link that doesn't exist"
      :same_link(pair) => "clash {pair} names the same link twice"
    }
  }
}

// A quote was refused, because there's no link at this position.
pub data BadQuote { link: Size }

BadQuote is Shown {
  fn text(self) -> Text { "link {@link} has a quote, but doesn't exist" }
}

// Why no crossings were looked for. `out_of_range` names a node, and `no_position` a link.
pub type BadLayout = out_of_range(Size) | no_position(Size)

BadLayout is Shown {
  fn text(self) -> Text {
    match self {
      :out_of_range(node) => "node {node} has a coordinate outside -1,000,000,000 to 1,000,000,000"
      :no_position(link) => "link {link} ends at a node that has no position"
    }
  }
}

// Connects as many nodes to the hub as it finds room for, as cheaply as it can find. It's a
// heuristic, so a cheaper or a fuller tree may exist. The same problem always gives the same tree.
pub fn connect(problem: Problem) -> Tree fails BadProblem {
  claim terminates
  claim never panics except [input.too_many_nodes, "deep recursion"]
  claim succeeds == rules.is_acceptable(problem, no_quotes)
  claim if fails reason { rules.is_wrong_with(problem, no_quotes, reason) }
  claim if succeeds { rules.keeps_every_rule(problem, no_quotes, [], result) }
  claim if succeeds { rules.no_exchange_is_cheaper(problem, no_quotes, [], result) }
  claim if succeeds { rules.bound_is_unbeaten(problem, no_quotes, result) }

  plain_tree(problem, no_quotes)
}

// Like connect, but the tree never uses both links of a clash. If connect's tree has no clash,
// that's the one it returns.
//
// The clashes aren't a field of Problem, since connect would then have new reasons to fail, and a
// program that matches on all the old ones would no longer build.
pub fn connect_avoiding(problem: Problem, clashes: [Clash]) -> Tree fails BadProblem | BadClash {
  claim terminates
  claim never panics except [input.too_many_nodes, "deep recursion"]
  claim succeeds
    == (rules.is_acceptable(problem, no_quotes) and rules.are_acceptable(problem, clashes))
  claim if fails BadProblem(reason) { rules.is_wrong_with(problem, no_quotes, reason) }
  claim if fails BadClash(reason) { rules.is_wrong_among(problem, clashes, reason) }
  claim if succeeds { rules.keeps_every_rule(problem, no_quotes, clashes, result) }
  claim if succeeds {
    rules.no_exchange_is_cheaper(problem, no_quotes, clashes, result)
  }

  claim if succeeds { rules.bound_is_unbeaten(problem, no_quotes, result) }
  claim if succeeds and rules.avoids(clashes, connect(problem)) { result == connect(problem) }

  tree_avoiding(problem, no_quotes, clashes)
}

// Like connect_avoiding, but a link that has a quote costs exactly that if it's built. If the links
// that are quoted at 0 are a tree over every node, within the limits and with no clash, every node
// is connected at a cost of 0.
//
// A quote isn't a field of Link, since a program that takes a link apart by naming all of its
// fields would no longer build.
pub fn connect_quoted(problem: Problem, quotes: Quotes, clashes: [Clash] = []) -> Tree
    fails BadProblem | BadQuote | BadClash {
  claim terminates
  claim never panics except [input.too_many_nodes, "deep recursion"]
  claim succeeds
    == (rules.is_acceptable(problem, quotes)
      and rules.are_for_links(problem, quotes)
      and rules.are_acceptable(problem, clashes))
  claim if fails BadProblem(reason) { rules.is_wrong_with(problem, quotes, reason) }
  claim if fails BadQuote(reason) { rules.is_stray(problem, quotes, reason) }
  claim if fails BadClash(reason) { rules.is_wrong_among(problem, clashes, reason) }
  claim if succeeds { rules.keeps_every_rule(problem, quotes, clashes, result) }
  claim if succeeds {
    rules.no_exchange_is_cheaper(problem, quotes, clashes, result)
  }

  claim if succeeds { rules.bound_is_unbeaten(problem, quotes, result) }
  claim if succeeds { rules.is_free_if_laid(problem, quotes, clashes, result) }
  claim if succeeds and rules.avoids(clashes, plain_tree(problem, quotes)) {
    result == plain_tree(problem, quotes)
  }

  input.validate_quotes(problem, quotes)
  tree_avoiding(problem, quotes, clashes)
}

// The tree for when there are no clashes.
fn plain_tree(problem: Problem, quotes: Quotes) -> Tree fails BadProblem {
  accepted = input.accept(problem, quotes)
  tree = search.find_tree(accepted)
  check.confirm(accepted, tree)
  tree
}

fn tree_avoiding(problem: Problem, quotes: Quotes, clashes: [Clash]) -> Tree
    fails BadProblem | BadClash {
  accepted = input.accept(problem, quotes).with_clashes(clashes)
  plain = plain_tree(problem, quotes)
  tree = if check.has_no_clash(clashes, plain) { plain } else { search.find_tree(accepted, plain) }
  check.confirm(accepted, tree)
  tree
}

// The pairs of links that cross, given each node's position. A link is the straight line between
// its nodes, and two cross if they share any point that isn't an end of both. A link from a node to
// itself is in no pair. Each pair comes once, with its lower link first, and they're in order.
pub fn crossings(positions: [Position], links: [Link]) -> List<Clash> fails BadLayout {
  claim terminates
  claim never panics
  claim succeeds == crossing_rules.is_acceptable(positions, links)
  claim if fails reason { crossing_rules.is_wrong_with(positions, links, reason) }
  claim if succeeds { crossing_rules.lists_the_crossings(positions, links, result) }
  claim if succeeds { crossing_rules.is_in_order(result) }

  geometry.crossing_pairs(positions, links)
}
