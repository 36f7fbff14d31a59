// Counts how a run of drawn farms does.

import branchtree { Clash, Problem, Tree }
import ./fields { Point, crossings_in }

pub data Tally { full: Int = 0, most_left_out: Int = 0, slowest: Duration = 0s }

// Cables a farm, and counts it. Its time includes finding any crossings.
pub fn Tally.connect(edit self, points: [Point], farm: Problem, may_cross: Bool) -> Tree {
  start = Clock.monotonic()
  clashes = if may_cross { List<Clash>() } else { crossings_in(points, farm) }
  tree = branchtree.connect_avoiding(farm, clashes)
  @slowest = max(@slowest, Clock.monotonic() - start)
  @most_left_out = max(@most_left_out, tree.unattached.size)
  if tree.unattached.is_empty() { @full += 1 }
  tree
}

// The scripts compare what's before the semicolon with their records, since only the time varies.
pub fn Tally.summary(self, detail: Str = "") -> Text {
  "{@full} full, at most {@most_left_out} left out{detail}; slowest {@slowest.ms()} ms"
}
