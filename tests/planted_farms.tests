// Farms that are drawn around a tree that just fits, so that each is known to have a full one.

import branchtree { Link, Problem }
import random { Rng }
import ../bench/fields { Point, in_a_square, in_a_strip, in_an_l, link_between, wind_farm }

type Ground = square | strip | corner

// What leaves the planted tree no slack, besides the hub's sockets.
type Squeeze = load | depth

fn points_on(ground: Ground, edit rng: Rng) -> List<Point> {
  match ground {
    :square => in_a_square(edit rng, 40)
    :strip => in_a_strip(edit rng, 40)
    :corner => in_an_l(edit rng, 40)
  }
}

// Five strings of eight, each of which crosses the farm from west to east.
fn strings_over(points: [Point]) -> List<List<Size>> {
  turbines = List.filled_by(points.size - 1, at => Size(at + 1)).sorted_by(node => points[node].y)
  turbines.chunks(8).map(band => band.sorted_by(node => points[node].x))
}

// Each string's links are offered however long they are, and its last turbine has one socket.
fn planted_farm(ground: Ground, squeeze: Squeeze, seed: Int) -> Problem {
  var rng = random.new(seed)
  points = points_on(ground, edit rng)
  var farm = wind_farm(points, feeders: 5, sockets: 2)
  for string in strings_over(points) {
    for at in 1..string.size {
      link = link_between(points, string[at - 1], string[at])
      if link.length >= 3200 { farm.links.push(link) }
    }

    farm.nodes[string[7]].max_links = 1
  }

  if squeeze is :depth {
    farm.cables[2].capacity = 40
    farm.max_depth = 8
  }

  farm
}

test "a farm that has a full tree nearly always gets one, whatever its shape and its limits" {
  set_time_limit(120s)
  (ground, squeeze) = (each(Ground.all), each(Squeeze.all))
  farms = List.filled_by(40, seed => planted_farm(ground, squeeze, seed))
  expect farms.count(farm => branchtree.connect(farm).unattached == []) >= 36
}
