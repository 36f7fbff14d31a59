import random
import ./samples { drawn_quotes, quotes_of, small_problem }
import ./site { Site }

fn keeps_limits(forest: Forest) -> Bool {
  for node, member in forest.members {
    if member.load > forest.site.capacity and member.is_attached { return false }
    if member.depth > forest.site.deepest and member.is_attached { return false }
    if forest.free_sockets(node) < 0 { return false }
  }

  true
}

// Hangs the piece in every possible way, and returns the costs of those that keep the limits.
fn costs_by_trial(edit forest: Forest, top: Size) -> List<Int> {
  var costs = List<Int>()
  for node in forest.subtree(top) {
    for up in copy forest.site.neighbors[node] {
      parent = forest.members[up.node]
      load = forest.members[parent.top].load + forest.members[top].load
      if not parent.is_attached or load > forest.site.capacity { continue }

      (cost, checkpoint) = (forest.cost, forest.checkpoint())
      forest.hang(node, up)
      if keeps_limits(forest) { costs.push(forest.cost - cost) }
      forest.undo_to(checkpoint)
    }
  }

  costs
}

test "the cheapest place is the one that trying them all finds" (seed: u64) {
  problem = small_problem(seed, 14)
  quotes = each(quotes_of([]), drawn_quotes(seed, problem))
  var forest = Forest(Site(problem, [], quotes)), rng = random.new(seed)
  for _ in 0..60 {
    top = rng.below(forest.members.size)
    if top == forest.site.hub { continue }
    if forest.members[top].up is not none { forest.cut(top) }

    piece = piece_at(forest, top)
    cheapest = costs_by_trial(edit forest, top).min()
    expect cheapest_place(forest, piece, Int.max_value())?.cost == cheapest
    cost = cheapest else continue
    expect cheapest_place(forest, piece, cost - 1) is none

    place = cheapest_place(forest, piece, cost) else panic("the budget covers it")
    before = forest.cost
    forest.hang(place.node, place.up)
    expect forest.cost == before + cost and keeps_limits(forest)
  }
}
