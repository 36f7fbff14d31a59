// Chooses a cable for a load.

import ../branchtree { Cable }

// Returns the position of the cheapest cable that can carry the load, or the first of several.
pub fn cheapest_for(cables: [Cable], load: Int) -> Size? {
  claim (result is none) == every cable in cables { cable.capacity < load }
  claim if result is some(chosen) { is_cheapest_adequate(cables, load, chosen) }

  var best: Size? = none
  for position, cable in cables {
    if cable.capacity < load { continue }
    if best is some(chosen) and cables[chosen].price <= cable.price { continue }
    best = position
  }

  best
}

pub spec fn is_cheapest_adequate(cables: [Cable], load: Int, chosen: Int) -> Bool {
  0 <= chosen < cables.size
    and cables[chosen].capacity >= load
    and (every other in cables { other.capacity < load or other.price >= cables[chosen].price })
    and every earlier in cables[..chosen] {
      earlier.capacity < load or earlier.price > cables[chosen].price
    }
}
