// Cables drawn wind farms with crossings forbidden, and prints how they compare with the same farms
// when crossings are allowed. Its arguments are the number of turbines and the number of farms.

import branchtree
import random
import ./fields { Layout, wind_farm }
import ./tally { Tally }

table Kind      | title: Str                 | layout: Layout | sockets: Size {
  uneven_rows   | "uneven rows"              | :uneven_rows   | 2
  scattered     | "scattered"                | :square        | 2
  three_sockets | "scattered, three sockets" | :square        | 3
  strip         | "a strip"                  | :strip         | 2
  corner        | "an L"                     | :corner        | 2
}

// The costs are only of the farms that are connected in full both ways, and so can be compared.
data Comparison { uncrossed: Tally = Tally {}, cost: Int = 0, plain_cost: Int = 0 }

fn compare(kind: Kind, turbines: Size, spare_feeders: Size, farms: Size) -> Comparison {
  var totals = Comparison {}
  for seed in 0..farms {
    var rng = random.new(seed)
    points = kind.layout.points(turbines, edit rng)
    farm = wind_farm(points, turbines / 8 + spare_feeders, kind.sockets)
    tree = totals.uncrossed.connect(points, farm, may_cross: false)
    if not tree.unattached.is_empty() { continue }

    plain = branchtree.connect(farm)
    if plain.unattached.is_empty() {
      totals.cost += tree.cost
      totals.plain_cost += plain.cost
    }
  }

  totals
}

fn Comparison.cost_share(self) -> Text {
  if @plain_cost == 0 { return "-" }
  "{(100.0 * F64(@cost) / F64(@plain_cost)).to_fixed(0)}%"
}

fn main() -> u8 {
  [first, second] = Env.args() else return usage()
  turbines = first.to_int() else return usage()
  farms = second.to_int() else return usage()
  if turbines < 8 or turbines % 8 != 0 or farms < 1 { return usage() }

  for kind in Kind.all {
    for spare in [0, 2] {
      totals = compare(kind, turbines, spare, farms)
      outcome = totals.uncrossed.summary(", cost {totals.cost_share()}")
      Console.print("{turbines}, {kind.title}, {spare} spare: {outcome}")
    }
  }

  0
}

fn usage() -> u8 {
  Log.line("give a number of turbines that's a multiple of 8, and a number of farms")
  2
}
