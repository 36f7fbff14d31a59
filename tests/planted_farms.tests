// Farms that are drawn around a tree that just fits, so that each is known to have a full one.

import branchtree { Cable, Problem }
import random
import ../bench/fields { Layout, Point, link_between, wind_farm }

// What makes the planted tree hard to find. The hub never has a socket to spare.
type Squeeze = dead_ends | dead_ends_and_depth | two_sizes | drawn_sizes

// Five strings of eight, each of which crosses the farm from west to east.
fn strings_over(points: [Point]) -> List<List<Size>> {
  turbines = List.filled_by(points.size - 1, at => Size(at + 1)).sorted_by(node => points[node].y)
  turbines.chunks(8).map(band => band.sorted_by(node => points[node].x))
}

// Each string's links are offered however long they are.
fn planted_farm(layout: Layout, squeeze: Squeeze, seed: Int) -> Problem {
  var rng = random.new(seed)
  points = layout.points(40, edit rng)
  var farm = wind_farm(points, feeders: 5, sockets: 2)
  loads: List<Int> = match squeeze {
    :dead_ends | :dead_ends_and_depth => List.filled(8, 1)
    :two_sizes => [8, 8, 8, 8, 10, 10, 10, 10]
    :drawn_sizes => List.filled_by(8, _ => 5 + rng.below(11)).sorted()
  }

  for string in strings_over(points) {
    for at in 1..string.size {
      link = link_between(points, string[at - 1], string[at])
      if link.length >= 3200 { farm.links.push(link) }
    }

    for at, node in string { farm.nodes[node].load = loads[at] }
    if squeeze is :dead_ends | :dead_ends_and_depth { farm.nodes[string[7]].max_links = 1 }
  }

  match squeeze {
    :dead_ends => {}
    :dead_ends_and_depth => {
      farm.cables[2].capacity = 40
      farm.max_depth = 8
    }
    :two_sizes | :drawn_sizes => farm.cables = [Cable { capacity: loads.sum(), price: 400 }]
  }

  farm
}

test "a farm that has a full tree nearly always gets one, whatever its shape and its limits" {
  set_time_limit(120s)
  (layout, squeeze) = (each(Layout.square, :strip, :corner), each(Squeeze.all))
  farms = List.filled_by(40, seed => planted_farm(layout, squeeze, seed))
  expect farms.count(farm => branchtree.connect(farm).unattached == []) >= 36
}
