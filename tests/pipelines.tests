// Wind farms where going over a pipeline is quoted at a high price.

import branchtree { Link, Node, Quotes, Tree }
import random
import ../bench/fields { crossings_in, in_rows, in_uneven_rows, over_the_pipeline, wind_farm }

fn built_among(quotes: Quotes, tree: Tree) -> Int {
  tree.uplinks.count(slot => slot is some(uplink) and quotes.has(uplink.link))
}

test "five rows are connected in full without going over the pipeline" {
  set_time_limit(60s)
  points = in_rows(5)
  farm = wind_farm(points, feeders: 6, sockets: 2)
  quotes = over_the_pipeline(points, farm)
  expect quotes.size == 60

  (clashes, times_over) = each(([], 2), (crossings_in(points, farm), 1))
  expect built_among(quotes, branchtree.connect_avoiding(farm, clashes)) == times_over
  tree = branchtree.connect_quoted(farm, quotes, clashes)
  expect tree.unattached == [] and built_among(quotes, tree) == 0
}

type OtherQuotes = nowhere | cheaper_to_the_hub | dearer_to_an_outlier

// Each side of the pipeline needs five of the farm's eleven feeders.
fn goes_around(seed: u64, others: OtherQuotes) -> Bool {
  var rng = random.new(seed)
  points = in_uneven_rows(edit rng, 10)
  var farm = wind_farm(points, feeders: 11, sockets: 2)
  pipeline = over_the_pipeline(points, farm)

  var quotes = copy pipeline
  match others {
    :nowhere => {}
    :cheaper_to_the_hub => for position, link in farm.links {
      if link.a == 0 { quotes[position] = 200 * link.length }
    }
    :dearer_to_an_outlier => {
      quotes[farm.links.size] = 50_000_000
      farm.links.push(Link { a: 0, b: farm.nodes.size, length: 1 })
      farm.nodes.push(Node { load: 1 })
      farm.nodes[0].max_links = 12
    }
  }

  tree = branchtree.connect_quoted(farm, quotes)
  expect tree.unattached == []
  built_among(pipeline, tree) == 0
}

// In half of these farms, the first search goes over the pipeline.
test "so are uneven rows with one feeder to spare, even if other quotes have to be paid" {
  set_time_limit(120s)
  others = each(OtherQuotes.all)
  var misses = List<Int>()
  for seed in 0..20 {
    if not goes_around(u64(seed), others) { misses.push(seed) }
  }

  // The search without any quoted link may give away the socket that the outlier needs.
  expect misses == if others is :dearer_to_an_outlier { [7, 8] } else { [] }
}
