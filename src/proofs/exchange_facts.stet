// What it means that no exchange is left, and why it's enough to try the offers.

part of exchange

pub spec fn has_none_left(shape: Shape) -> Bool {
  every end in 0..shape.size() {
    if shape.is_end(end) { is_worth_its_place(shape, end) }
  }
}

// Whether no loose node that would fit without this end node would make the tree cheaper.
pub spec fn is_worth_its_place(shape: Shape, end: Int) -> Bool {
  opaque

  apart = shape.cut(end)
  every node, row in shape.site.neighbors {
    every up in row {
      if node != end and places.has_place_alone(apart, node, up) {
        apart.hung(node, up.node, up.link, up.charge).cost() >= shape.cost()
      }
    }
  }
}

spec fn is_offer(shape: Shape, offer: Offer) -> Bool {
  places.is_link(shape, offer.node, offer.up)
    and offer.own_cost == link_cost(shape.site, offer.up.charge, shape.site.loads[offer.node])
}

spec fn are_offers(shape: Shape, offers: [Offer]) -> Bool {
  (every offer in offers { is_offer(shape, offer) }) and every j in 0..offers.size {
    every i in 0..j { offers[i].own_cost <= offers[j].own_cost }
  }
}

// Whether there's an offer for each of these links that could ever attach the node.
spec fn has_offers(shape: Shape, offers: [Offer], node: Int, links: [Neighbor]) -> Bool {
  not shape.has(node)
    or shape.is_attached(node)
    or shape.site.loads[node] > shape.site.capacity
    or every up in links {
      if shape.is_attached(up.node) {
        any offer in offers { offer.node == node and offer.up == up }
      }
    }
}

spec fn has_every_offer(shape: Shape, offers: [Offer]) -> Bool {
  every node, row in shape.site.neighbors { has_offers(shape, offers, node, row) }
}

// Whether an offer keeps every limit, and adds less than the saving to the cost.
spec fn is_good(shape: Shape, offer: Offer, saving: Int) -> Bool {
  up = offer.up
  places.has_place_alone(shape, offer.node, up)
    and shape.hung(offer.node, up.node, up.link, up.charge).cost() - shape.cost() < saving
}

spec fn is_below(shape: Shape, place: Place, saving: Int) -> Bool {
  shape.is_alone(place.node) and places.is_place(shape, place.node, place) and place.cost < saving
}

proof fn own_cost_is_the_least(shape: Shape, offer: Offer, saving: Int) {
  require shape.is_settled(), is_offer(shape, offer)
  claim offer.own_cost < saving or not is_good(shape, offer, saving)

  (node, up) = (offer.node, offer.up)
  if not places.has_place_alone(shape, node, up) { return }
  shapes.loose_node_is_alone(shape, node)
  shapes.totals_after_hanging(shape, node, up.node, up.link, up.charge)
  shapes.more_load_costs_no_less(shape, up.node, shape.load(node))
}

proof fn no_offer_no_saving(shape: Shape, end: Int, offers: [Offer]) {
  spec apart = shape.cut(end)

  require shape.is_settled(), shape.is_end(end), has_every_offer(shape, offers)
  require every offer in offers { not is_good(apart, offer, shape.cost() - apart.cost()) }

  claim is_worth_its_place(shape, end)

  shapes.dropping_an_end(shape, end)
  prove every node in 0..shape.size() {
    apart.is_attached(node) or apart.load(node) == shape.site.loads[node]
  } by {
    shapes.loose_node_is_alone(apart, node)
  }
}
