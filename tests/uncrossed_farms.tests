// Wind farms whose cables may not cross.

import branchtree { Problem, Tree }
import ../bench/fields { Point, crossings_in, in_rows, wind_farm }

// Also looks for crossings among just the links that were built.
fn uncrossed(points: [Point], farm: Problem) -> Tree {
  tree = branchtree.connect_avoiding(farm, crossings_in(points, farm))
  built = tree.uplinks.filter_map(slot => slot.map(uplink => farm.links[uplink.link]))
  expect crossings_in(points, Problem { ..farm, links: built }) == []
  tree
}

test "five rows are connected in full at about the same cost, wherever the hub stands" {
  set_time_limit(120s)
  var cost = 0, plain_cost = 0
  for x in [-1500, -500, 500, 1500, 2500, 3500] {
    for row in 0..5 {
      points = in_rows(5, Point { x, y: 700 + 1400 * row })
      farm = wind_farm(points, feeders: 6, sockets: 2)
      tree = uncrossed(points, farm)
      expect (x, row, tree.unattached) == (x, row, [])
      cost += tree.cost
      plain_cost += branchtree.connect(farm).cost
    }
  }

  expect plain_cost == 418_709_160
  expect cost <= 440_000_000
}

test "five rows are connected in full by five feeders, and ten rows by twelve" {
  set_time_limit(60s)
  (rows, hub, feeders, link_count, pair_count) = each(
    (5, Point { x: 1500, y: 4900 }, 5, 332, 3905),
    (10, Point { x: 3500, y: 6300 }, 12, 742, 9815),
  )
  points = in_rows(rows, hub)
  farm = wind_farm(points, feeders, sockets: 2)
  expect farm.links.size == link_count and crossings_in(points, farm).size == pair_count
  expect uncrossed(points, farm).unattached == []
}
