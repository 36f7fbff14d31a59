// It's out of order, and its second cable is both smaller and dearer than its third.
const catalog: List<Cable> = [
  Cable { capacity: 30, price: 9 },
  Cable { capacity: 15, price: 6 },
  Cable { capacity: 20, price: 5 },
  Cable { capacity: 10, price: 2 },
  Cable { capacity: 25, price: 5 },
]

test "a cable can be filled exactly" {
  expect cheapest_for(catalog, 10) == 3
  expect cheapest_for(catalog, 30) == 0
  expect cheapest_for(catalog, 31) is none
}

test "a larger cable is chosen if it's cheaper, and the first one wins a tie" {
  expect cheapest_for(catalog, 11) == 2
  expect cheapest_for(catalog, 21) == 4
}
