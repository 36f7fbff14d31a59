// Farms that have just enough feeders, so that every one has to be full.

import branchtree { Problem }
import random
import ../bench/fields { Point, in_a_square, in_rows, in_uneven_rows, wind_farm }

test "five rows of eight are connected by five feeders" {
  farm = wind_farm(in_rows(5, Point { x: 1500, y: 4900 }), feeders: 5, sockets: 2)
  expect branchtree.connect(farm).unattached == []
}

test "eight or ten rows are connected in full, wherever the hub stands" {
  rows = each(8, 10)
  for x in [-1500, -500, 500, 1500, 2500, 3500] {
    for row in 0..rows {
      y = 700 + 1400 * row
      farm = wind_farm(in_rows(rows, Point { x, y }), feeders: rows, sockets: 2)
      expect (x, y, branchtree.connect(farm).unattached) == (x, y, [])
    }
  }
}

// How many of 100 drawn farms are connected in full. README.md gives these numbers. Uneven rows
// always have a full tree, with a string along each row, but a scattered farm may have none.
table Kind                | full: Int {
  uneven_rows             | 100
  uneven_rows_by_depth    | 100
  scattered               | 100
  scattered_three_sockets | 100
  scattered_two_loads     | 100
  scattered_short_links   | 92
}

// A farm of 80 turbines and ten feeders.
fn drawn_farm(kind: Kind, seed: u64) -> Problem {
  var rng = random.new(seed)
  is_in_rows = kind is :uneven_rows | :uneven_rows_by_depth
  points = if is_in_rows { in_uneven_rows(edit rng, 10) } else { in_a_square(edit rng, 80) }
  var farm = wind_farm(points, feeders: 10, sockets: 2)
  match kind {
    :uneven_rows | :scattered => {}
    :uneven_rows_by_depth => {
      farm.cables[2].capacity = 80
      farm.max_depth = 8
    }
    :scattered_three_sockets => for edit node in farm.nodes[1..] { node.max_links = 3 }
    :scattered_two_loads => {
      farm.cables[2].capacity = 12
      for edit node in farm.nodes[41..] { node.load = 2 }
    }
    :scattered_short_links => farm.links.retain(link => link.a == 0 or link.length < 2400)
  }

  farm
}

test "drawn farms with full feeders and uneven positions are nearly all connected in full" {
  set_time_limit(60s)
  kind = each(Kind.all)
  var full = 0
  for seed in 0..100 {
    if branchtree.connect(drawn_farm(kind, u64(seed))).unattached == [] { full += 1 }
  }

  expect full == kind.full
}
