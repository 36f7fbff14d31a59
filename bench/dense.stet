// Cables a farm of 200 turbines that offers a link between every two nodes, with crossings
// forbidden. Its arguments are the farm's name, and `plain` or `quoted`.

import branchtree { Problem, Quotes }
import random
import ./fields {
  Point, crossings_in, in_a_square, in_a_strip, in_an_l, in_rows, in_uneven_rows, wind_farm,
}

type Layout = rows | uneven_rows | square | strip | corner

fn points_of(layout: Layout) -> List<Point> {
  var rng = random.new(0)
  match layout {
    :rows => in_rows(25, Point { x: 3500, y: -700 })
    :uneven_rows => in_uneven_rows(edit rng, 25)
    :square => in_a_square(edit rng, 200)
    :strip => in_a_strip(edit rng, 200)
    :corner => in_an_l(edit rng, 200)
  }
}

// Every third link is quoted at a price between those of the cables.
fn quotes_for(farm: Problem) -> Quotes {
  var quotes = Quotes()
  for link in 0..farm.links.size by 3 { quotes[link] = 300 * farm.links[link].length }
  quotes
}

fn main() -> u8 {
  [name, pricing] = Env.args() else return usage()
  layout = Layout.from_name(name.utf8_lossy()) else return usage()
  if pricing != "plain" and pricing != "quoted" { return usage() }

  points = points_of(layout)
  farm = wind_farm(points, feeders: 27, sockets: 2, reach: 1_000_000)
  quotes = if pricing == "quoted" { quotes_for(farm) } else { Quotes() }
  start = Clock.monotonic()
  tree = branchtree.connect_quoted(farm, quotes, crossings_in(points, farm))
  elapsed = Clock.monotonic() - start
  Console.print("{tree.unattached.size} unattached, cost {tree.cost} in {elapsed.ms()} ms")
  0
}

fn usage() -> u8 {
  Log.line("give one of {Layout.all}, and then plain or quoted")
  2
}
