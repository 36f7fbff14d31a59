// Cables drawn farms whose turbines aren't all alike, and prints how many are connected in full.
// Its arguments are the number of rows and the number of farms.

import random
import ./fields { in_uneven_rows, wind_farm, with_dead_ends, with_two_sizes }
import ./tally { Tally }

table Kind  | title: Str {
  dead_ends | "one socket"
  two_sizes | "two sizes"
}

fn tally_of(kind: Kind, rows: Size, spare_feeders: Size, may_cross: Bool, farms: Size) -> Tally {
  var counts = Tally {}
  for seed in 0..farms {
    var rng = random.new(seed)
    points = in_uneven_rows(edit rng, rows)
    alike = wind_farm(points, rows + spare_feeders, sockets: 2)
    farm = if kind is :dead_ends { with_dead_ends(alike) } else { with_two_sizes(alike) }
    _ = counts.connect(points, farm, may_cross)
  }

  counts
}

fn main() -> u8 {
  [first, second] = Env.args() else return usage()
  rows = first.to_int() else return usage()
  farms = second.to_int() else return usage()
  if rows < 1 or farms < 1 { return usage() }

  for kind in Kind.all {
    for may_cross in [true, false] {
      for spare in [0, 2] {
        crossings = if may_cross { "allowed" } else { "forbidden" }
        outcome = tally_of(kind, rows, spare, may_cross, farms).summary()
        Console.print("{8 * rows}, {kind.title}, crossings {crossings}, {spare} spare: {outcome}")
      }
    }
  }

  0
}

fn usage() -> u8 {
  Log.line("give a number of rows and a number of farms")
  2
}
