import ../branchtree { Cable, Link, Node }
import ./samples { quotes_of }

// Node 3 is a short cut between the other three.
fn triangle_with_center() -> Problem {
  Problem {
    nodes: List.filled(4, Node { load: 1 }),
    links: [(0, 1, 19), (1, 2, 18), (2, 0, 17), (3, 0, 10), (3, 1, 10), (3, 2, 10), (1, 1, 0)].map(
      ((a, b, length)) => Link { a, b, length }
    ),
    cables: [Cable { capacity: 3, price: 5 }, Cable { capacity: 1, price: 2 }],
  }
}

test "the bound is the shortest tree at the lowest price" {
  expect lower_bound(triangle_with_center(), Quotes(), [true, true, true, true]) == 30 * 2
}

test "the bound doesn't pass through a node that's left out" {
  expect lower_bound(triangle_with_center(), Quotes(), [true, true, true, false]) == 35 * 2
  expect lower_bound(triangle_with_center(), Quotes(), [true, false, false, false]) == 0
}

test "the bound counts a link that has a quote at that quote" {
  all = [true, true, true, true]
  expect lower_bound(triangle_with_center(), quotes_of([(0, 3)]), all) == 3 + 20 * 2
  expect lower_bound(triangle_with_center(), quotes_of([(3, 25)]), all) == 25 + 20 * 2
  expect lower_bound(triangle_with_center(), quotes_of([(3, 99)]), all) == 37 * 2
}
