// Made-up fields of nodes, for benchmarks and tests.

import branchtree { Cable, Clash, Link, Node, Position, Problem, Quotes }
import random

pub data Point { x: Int, y: Int }

// Nodes that are scattered over a square, about 1,000 apart, with the hub in the middle.
pub fn scatter(count: Size) -> List<Point> {
  var rng = random.new(1)
  side = 1000 * count.isqrt()
  var points: List<Point> = [Point { x: side / 2, y: side / 2 }]
  for _ in 0..count {
    points.push(Point { x: rng.below(side), y: rng.below(side) })
  }

  points
}

// Nodes about 500 apart on a strip that's 1,000 wide, with the hub at one end.
pub fn along_a_road(count: Size) -> List<Point> {
  var rng = random.new(1), points: List<Point> = [Point { x: 0, y: 0 }]
  for position in 1..=count {
    points.push(Point { x: 500 * position + rng.below(500), y: rng.below(1000) })
  }

  points
}

pub fn link_between(points: [Point], a: Size, b: Size) -> Link {
  (dx, dy) = (points[a].x - points[b].x, points[a].y - points[b].y)
  Link { a, b, length: (dx * dx + dy * dy).isqrt() }
}

// Links the nodes that are within `reach` of each other, or within `hub_reach` of the hub.
pub fn links_within(points: [Point], reach: Int, hub_reach: Int) -> List<Link> {
  var links = List<Link>()
  by_x = List.filled_by(points.size - 1, i => i + 1).sorted_by(node => points[node].x)
  for position, a in by_x {
    to_hub = link_between(points, a, 0)
    if to_hub.length <= hub_reach { links.push(to_hub) }
    for b in by_x[position + 1..] {
      if points[b].x - points[a].x > reach { break }
      link = link_between(points, a, b)
      if link.length <= reach { links.push(link) }
    }
  }

  links
}

// Every node has a load of 1 and four sockets, and could be linked to the hub.
pub fn open_field(points: [Point], capacity: Size) -> Problem {
  var nodes = List.filled(points.size, Node { load: 1, max_links: 4 })
  nodes[0] = Node {}
  Problem {
    nodes,
    links: links_within(points, 2200, Int.max_value()),
    cables: [Cable { capacity, price: 1 }],
  }
}

pub fn with_hub_sockets(take problem: Problem, sockets: Size) -> Problem {
  problem.nodes[problem.hub].max_links = sockets
  problem
}

// This is halfway along a row, between its fourth turbine and its fifth.
const mid_row = 3500

// The hub, and then rows of eight turbines. By default, the hub is just before the first row.
pub fn in_rows(rows: Size, hub: Point = Point { x: mid_row, y: -700 }) -> List<Point> {
  [hub] + List.filled_by(8 * rows, at => Point { x: 1000 * (at % 8), y: 1400 * (at / 8) })
}

// Rows in which each turbine is up to 300 from its place in both directions.
pub fn in_uneven_rows(edit rng: random.Rng, rows: Size) -> List<Point> {
  var points = in_rows(rows, Point { x: rng.below(10_000) - 1500, y: rng.below(1400 * rows) })
  for edit point in points {
    point.x += rng.below(601) - 300
    point.y += rng.below(601) - 300
  }

  points
}

// The hub and the turbines are each anywhere in a square, which gives a turbine as much ground as
// it has in a row.
pub fn in_a_square(edit rng: random.Rng, turbines: Size) -> List<Point> {
  side = (turbines * 1000 * 1400).isqrt()
  var points = List<Point>()
  for _ in 0..=turbines {
    points.push(Point { x: rng.below(side), y: rng.below(side) })
  }

  points
}

// A square's points, moved to a strip that's twice as long and half as wide.
fn in_a_strip(edit rng: random.Rng, turbines: Size) -> List<Point> {
  in_a_square(edit rng, turbines).map(point => Point { x: 2 * point.x, y: point.y / 2 })
}

// A strip whose far half is turned to stand on its near end.
fn in_an_l(edit rng: random.Rng, turbines: Size) -> List<Point> {
  side = (turbines * 1000 * 1400).isqrt()
  in_a_strip(edit rng, turbines).map(point => {
    if point.x < side { point } else { Point { x: point.y, y: point.x - side / 2 } }
  })
}

pub type Layout = rows | uneven_rows | square | strip | corner

// The hub, and then the turbines. For rows, their number should be a multiple of 8.
pub fn Layout.points(self, turbines: Size, edit rng: random.Rng) -> List<Point> {
  match self {
    :rows => in_rows(turbines / 8)
    :uneven_rows => in_uneven_rows(edit rng, turbines / 8)
    :square => in_a_square(edit rng, turbines)
    :strip => in_a_strip(edit rng, turbines)
    :corner => in_an_l(edit rng, turbines)
  }
}

// A farm whose feeders each carry eight turbines. The hub could be linked to any turbine, and two
// turbines to each other if they're less than `reach` apart.
pub fn wind_farm(points: [Point], feeders: Size, sockets: Size, reach: Int = 3200) -> Problem {
  var links = List<Link>()
  for a in 0..points.size {
    for b in a + 1..points.size {
      (dx, dy) = (points[a].x - points[b].x, points[a].y - points[b].y)
      distance = F64(dx * dx + dy * dy).sqrt()
      length = distance.round().to_int() else panic("a distance is finite")
      if a == 0 or distance < F64(reach) { links.push(Link { a, b, length }) }
    }
  }

  turbines = List.filled(points.size - 1, Node { load: 1, max_links: sockets })
  Problem {
    nodes: [Node { max_links: feeders }] + turbines,
    links,
    cables: [
      Cable { capacity: 3, price: 200 },
      Cable { capacity: 5, price: 280 },
      Cable { capacity: 8, price: 400 },
    ],
  }
}

// The last turbine of each row of eight has one socket.
pub fn with_dead_ends(take farm: Problem) -> Problem {
  for node in 8..farm.nodes.size by 8 { farm.nodes[node].max_links = 1 }
  farm
}

// Each row of eight has four turbines of 8 MW and then four of 10, which just fill a feeder.
pub fn with_two_sizes(take farm: Problem) -> Problem {
  for at, edit node in farm.nodes[1..] {
    node.load = if at % 8 < 4 { 8 } else { 10 }
  }

  farm.cables = [Cable { capacity: 72, price: 400 }]
  farm
}

// A quote for each link that goes over a pipeline down the middle of the rows. The hub's don't.
pub fn over_the_pipeline(points: [Point], farm: Problem, quote: Size = 10_000_000) -> Quotes {
  var quotes = Quotes()
  for position, link in farm.links {
    if link.a != 0 and (points[link.a].x < mid_row) != (points[link.b].x < mid_row) {
      quotes[position] = quote
    }
  }

  quotes
}

pub fn crossings_in(points: [Point], problem: Problem) -> List<Clash> {
  branchtree.crossings(points.map(point => Position { x: point.x, y: point.y }), problem.links)
}
