import ./samples { problem_of, quotes_of }

test "the dearest quotes are avoided first, and then any others that are above 0" {
  expect ceilings_for(100, quotes_of([(0, 100), (1, 50)])) == [50, 0]
  expect ceilings_for(100, quotes_of([(0, 100), (1, 51), (2, 0)])) == [50]
}

test "with many clashes, a way around is only searched for if the plain tree took one" {
  quotes = quotes_of([(0, 40), (1, 100)])
  plain = branchtree.connect_quoted(problem_of([(0, 1, 1), (0, 1, 1)]), quotes)
  expect plain.cost == 40
  expect is_worth_a_search(40, many_clashes + 1, plain, quotes)
  expect not is_worth_a_search(39, many_clashes + 1, plain, quotes)
  expect is_worth_a_search(39, many_clashes, plain, quotes)
}
