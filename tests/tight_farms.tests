// Farms that have just enough feeders, so that every one has to be full.

import branchtree
import ../bench/fields { Point, in_rows, wind_farm }

test "five rows of eight are connected by five feeders" {
  farm = wind_farm(in_rows(5, Point { x: 1500, y: 4900 }), feeders: 5, sockets: 2)
  expect branchtree.connect(farm).unattached == []
}

test "eight or ten rows are connected in full, wherever the hub stands" {
  rows = each(8, 10)
  for x in [-1500, -500, 500, 1500, 2500, 3500] {
    for row in 0..rows {
      y = 700 + 1400 * row
      farm = wind_farm(in_rows(rows, Point { x, y }), feeders: rows, sockets: 2)
      expect (x, y, branchtree.connect(farm).unattached) == (x, y, [])
    }
  }
}
