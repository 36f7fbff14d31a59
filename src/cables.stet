// Chooses a cable for a load.

import ../branchtree { Cable }

// Returns the position of the cheapest cable that can carry the load, or the first of several.
pub fn cheapest_for(cables: [Cable], load: Int) -> Size? {
  claim (result is none) == every cable in cables { cable.capacity < load }
  claim if result is some(chosen) { is_cheapest_adequate(cables, load, chosen) }

  var best: Size? = none
  for position, cable in cables {
    if cable.capacity < load { continue }
    if best is some(chosen) and cables[chosen].price <= cable.price { continue }
    best = position
  }

  best
}

pub spec fn is_cheapest_adequate(cables: [Cable], load: Int, chosen: Int) -> Bool {
  0 <= chosen < cables.size
    and cables[chosen].capacity >= load
    and (every other in cables { other.capacity < load or other.price >= cables[chosen].price })
    and every earlier in cables[..chosen] {
      earlier.capacity < load or earlier.price > cables[chosen].price
    }
}

// The price of the cheapest cable that can carry the load, or 0 if none can.
pub spec fn price_for(cables: [Cable], load: Int) -> Int {
  opaque

  claim result >= 0
  claim result == 0 or any cable in cables { cable.price == result }
  claim every chosen in 0..cables.size {
    if is_cheapest_adequate(cables, load, chosen) { result == cables[chosen].price }
  }

  chosen = choice_for(cables, load)
  if chosen < 0 { 0 } else { cables[chosen].price }
}

// The position of the cheapest adequate cable, or -1 if there's none.
pub spec fn choice_for(cables: [Cable], load: Int) -> Int {
  decreases cables.size
  claim if result < 0 {
    every cable in cables { cable.capacity < load }
  } else {
    is_cheapest_adequate(cables, load, result)
  }

  last = cables.last() else return -1
  before = choice_for(cables[..cables.size - 1], load)
  is_better = last.capacity >= load and (before < 0 or last.price < cables[before].price)
  if is_better { cables.size - 1 } else { before }
}
