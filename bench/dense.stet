// Cables a farm of 200 turbines that offers a link between every two nodes, with crossings
// forbidden. Its arguments are a Layout and a Pricing.

import branchtree { Problem, Quotes }
import random
import ./fields {
  Point, crossings_in, in_a_square, in_a_strip, in_an_l, in_rows, in_uneven_rows, wind_farm,
}

type Layout = rows | uneven_rows | square | strip | corner
type Pricing = plain | quoted | pipeline

fn points_of(layout: Layout) -> List<Point> {
  var rng = random.new(0)
  match layout {
    :rows => in_rows(25, Point { x: 3500, y: -700 })
    :uneven_rows => in_uneven_rows(edit rng, 25)
    :square => in_a_square(edit rng, 200)
    :strip => in_a_strip(edit rng, 200)
    :corner => in_an_l(edit rng, 200)
  }
}

// `quoted` has every third link at a price between those of the cables. A pipeline runs down the
// middle of the rows, and costs more to go over than a whole tree that doesn't.
fn quotes_for(pricing: Pricing, points: [Point], farm: Problem) -> Quotes {
  var quotes = Quotes()
  for at, link in farm.links {
    is_over = link.a != 0 and (points[link.a].x < 3500) != (points[link.b].x < 3500)
    match pricing {
      :quoted if at % 3 == 0 => quotes[at] = 300 * link.length
      :pipeline if is_over => quotes[at] = 1_000_000_000
      else => {}
    }
  }

  quotes
}

fn main() -> u8 {
  [first, second] = Env.args() else return usage()
  layout = Layout.from_name(first.utf8_lossy()) else return usage()
  pricing = Pricing.from_name(second.utf8_lossy()) else return usage()

  points = points_of(layout)
  farm = wind_farm(points, feeders: 27, sockets: 2, reach: 1_000_000)
  quotes = quotes_for(pricing, points, farm)
  start = Clock.monotonic()
  tree = branchtree.connect_quoted(farm, quotes, crossings_in(points, farm))
  elapsed = Clock.monotonic() - start
  Console.print("{tree.unattached.size} unattached, cost {tree.cost} in {elapsed.ms()} ms")
  0
}

fn usage() -> u8 {
  Log.line("give one of {Layout.all}, and then one of {Pricing.all}")
  2
}
