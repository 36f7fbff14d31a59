// Cables drawn wind farms with crossings forbidden, and prints how they compare with the same farms
// when crossings are allowed. Its arguments are the number of turbines and the number of farms.

import branchtree
import random
import ./fields { Layout, crossings_in, wind_farm }

table Kind      | title: Str                 | layout: Layout | sockets: Size {
  uneven_rows   | "uneven rows"              | :uneven_rows   | 2
  scattered     | "scattered"                | :square        | 2
  three_sockets | "scattered, three sockets" | :square        | 3
  strip         | "a strip"                  | :strip         | 2
  corner        | "an L"                     | :corner        | 2
}

// The costs are only of the farms that are connected in full both ways, and so can be compared.
data Tally {
  full: Int = 0,
  most_left_out: Int = 0,
  cost: Int = 0,
  plain_cost: Int = 0,
  slowest: Duration = 0s,
}

fn tally_of(kind: Kind, turbines: Size, spare_feeders: Size, farms: Size) -> Tally {
  var tally = Tally {}
  for seed in 0..farms {
    var rng = random.new(seed)
    points = kind.layout.points(turbines, edit rng)
    farm = wind_farm(points, turbines / 8 + spare_feeders, kind.sockets)
    start = Clock.monotonic()
    tree = branchtree.connect_avoiding(farm, crossings_in(points, farm))
    tally.slowest = max(tally.slowest, Clock.monotonic() - start)
    tally.most_left_out = max(tally.most_left_out, tree.unattached.size)
    if not tree.unattached.is_empty() { continue }

    tally.full += 1
    plain = branchtree.connect(farm)
    if plain.unattached.is_empty() {
      tally.cost += tree.cost
      tally.plain_cost += plain.cost
    }
  }

  tally
}

fn main() -> u8 {
  [first, second] = Env.args() else return usage()
  turbines = first.to_int() else return usage()
  farms = second.to_int() else return usage()
  if turbines < 8 or turbines % 8 != 0 or farms < 1 { return usage() }

  for kind in Kind.all {
    for spare in [0, 2] {
      tally = tally_of(kind, turbines, spare, farms)
      share = if tally.plain_cost == 0 {
        "-"
      } else {
        "{(100.0 * F64(tally.cost) / F64(tally.plain_cost)).to_fixed(0)}%"
      }

      outcome = "{tally.full} full, at most {tally.most_left_out} left out, cost {share}"
      Console.print("{kind.title}, {spare} spare: {outcome}; slowest {tally.slowest.ms()} ms")
    }
  }

  0
}

fn usage() -> u8 {
  Log.line("give a number of turbines that's a multiple of 8, and a number of farms")
  2
}
