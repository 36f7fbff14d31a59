fn expected_unattached(scenario: Str) -> Int {
  match scenario {
    "room for half" => 200
    // Two of the 14 branches are hemmed in by the others and never grow, so the other 12 fill up
    // with 31 nodes each. A better search might find room.
    "mesh with 10% spare" => 26
    else => 0
  }
}

test "fields of 400 nodes are connected as far as expected" {
  set_time_limit(120s)
  for (name, problem) in scenarios(400) {
    tree = branchtree.connect(problem)
    expect (name, tree.unattached.size) == (name, expected_unattached(name))
    if name == "no load limit" { expect tree.cost == tree.lower_bound }
  }
}
