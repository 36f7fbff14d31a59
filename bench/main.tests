// The best that the search has done on each field. The spec promises no particular cost, so these
// are here to show when a change makes the trees worse. Lower them when one makes them better.
table record(count: Int, scenario: Str) -> (Int, Int) {
  // (unattached, cost)
  400  | "branches of 10"          => (0, 483_406)
  400  | "branches of 100"         => (0, 268_838)
  400  | "no load limit"           => (0, 266_577)
  400  | "depth of 5"              => (0, 448_318)
  400  | "mixed loads and cables"  => (0, 484_879)
  400  | "5% spare at the hub"     => (0, 346_589)
  400  | "room for half"           => (200, 151_868)
  400  | "strings with dead ends"  => (97, 310_611)
  400  | "hub links only nearby"   => (0, 280_210)
  400  | "mesh with a depth limit" => (0, 323_487)
  400  | "mesh with 10% spare"     => (0, 319_040)
  1000 | "branches of 10"          => (0, 1_618_924)
  1000 | "branches of 100"         => (0, 670_776)
  1000 | "no load limit"           => (0, 639_422)
  1000 | "depth of 5"              => (0, 1_351_361)
  1000 | "mixed loads and cables"  => (0, 1_665_710)
  1000 | "5% spare at the hub"     => (0, 1_083_841)
  1000 | "room for half"           => (500, 453_823)
  1000 | "strings with dead ends"  => (282, 771_489)
  1000 | "hub links only nearby"   => (0, 735_410)
  1000 | "mesh with a depth limit" => (0, 745_966)
  1000 | "mesh with 10% spare"     => (0, 689_856)
  _    | _                         => panic("this field has no record")
}

test "fields of real size are connected as far as before, and cost no more" {
  set_time_limit(120s)
  count = each(400, 1000)
  for (name, problem) in scenarios(count) {
    tree = branchtree.connect(problem)
    (unattached, cost) = record(count, name)
    expect (name, tree.unattached.size) == (name, unattached)
    expect (name, tree.cost) <= (name, cost)
    if name == "no load limit" { expect tree.cost == tree.lower_bound }
  }
}
