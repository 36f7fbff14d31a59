// Cables a farm of 200 turbines that offers a link between every two nodes, with crossings
// forbidden. Its arguments are a Layout and a Pricing.

import branchtree { Problem, Quotes }
import random
import ./fields { Layout, Point, crossings_in, over_the_pipeline, wind_farm }

type Pricing = plain | quoted | pipeline

fn quotes_for(pricing: Pricing, points: [Point], farm: Problem) -> Quotes {
  match pricing {
    :plain => Quotes()
    :quoted => on_every_third_link(farm)
    // That's more than the cost of a whole tree that goes around.
    :pipeline => over_the_pipeline(points, farm, quote: 1_000_000_000)
  }
}

// The quotes are at a price between those of the cables.
fn on_every_third_link(farm: Problem) -> Quotes {
  var quotes = Quotes()
  for at in 0..farm.links.size by 3 { quotes[at] = 300 * farm.links[at].length }
  quotes
}

fn main() -> u8 {
  [first, second] = Env.args() else return usage()
  layout = Layout.from_name(first.utf8_lossy()) else return usage()
  pricing = Pricing.from_name(second.utf8_lossy()) else return usage()

  var rng = random.new(0)
  points = layout.points(200, edit rng)
  farm = wind_farm(points, feeders: 27, sockets: 2, reach: 1_000_000)
  quotes = quotes_for(pricing, points, farm)
  start = Clock.monotonic()
  tree = branchtree.connect_quoted(farm, quotes, crossings_in(points, farm))
  elapsed = Clock.monotonic() - start
  Console.print("{tree.unattached.size} unattached, cost {tree.cost} in {elapsed.ms()} ms")
  0
}

fn usage() -> u8 {
  Log.line("give one of {Layout.all}, and then one of {Pricing.all}")
  2
}
