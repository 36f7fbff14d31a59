// Fields whose branches have hundreds of nodes. What these test is the time limit.

import branchtree { Problem }
import ../bench/fields { along_a_road, links_within, open_field, scatter, with_hub_sockets }
import ../src/samples { cables_of }

test "a field of 1,000 nodes on a single string takes seconds" {
  set_time_limit(30s)
  var problem = open_field(scatter(1000), 1000)
  for edit node in problem.nodes { node.max_links = 2 }
  expect branchtree.connect(with_hub_sockets(problem, 1)).unattached.size <= 195
}

type Field = square | road | square_with_every_link
type Limit = sockets | load | depth | room_for_half

fn field_of(field: Field) -> Problem {
  anywhere = Int.max_value()
  (points, reach, hub_reach) = match field {
    :square => (scatter(800), 2200, anywhere)
    :road => (along_a_road(1200), 3000, 3000)
    :square_with_every_link => (scatter(400), anywhere, anywhere)
  }

  Problem { ..open_field(points, points.size), links: links_within(points, reach, hub_reach) }
}

fn with_limit(take problem: Problem, limit: Limit) -> Problem {
  count = problem.nodes.size - 1
  match limit {
    :sockets => for edit node in problem.nodes { node.max_links = 2 }
    :load => problem.max_branch_load = count / 3
    :depth => problem.max_depth = count / 5
    :room_for_half => {
      problem.max_branch_load = count / 4
      problem.nodes[problem.hub].max_links = 2
    }
  }

  problem
}

// Each of these takes 10 to 20 seconds at most. A search that walks a whole branch for each pair
// of its nodes takes minutes on some of them. The limit is 3 to 4 times the slowest run, and that's
// the slowdown that it catches. So a longer limit would weaken the test, and so would smaller
// fields under the same limit.
test "long branches take seconds, whatever the layout, the limit and the cables" {
  set_time_limit(60s)
  var problem = with_limit(field_of(each(Field.all)), each(Limit.all))
  if each(false, true) { problem.cables = cables_of([(50, 2), (200, 3), (1200, 4)]) }

  tree = branchtree.connect(problem)
  expect tree.lower_bound <= tree.cost
}
