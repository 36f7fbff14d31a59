// Gives the place of an end node to a loose node, wherever that makes the tree cheaper.

part proofs/exchange_facts

import ./attaching
import ./forest as forests { Forest }
import ./places { Place }
import ./shape as shapes { Shape, link_cost }
import ./site { Neighbor }

// A link from a loose node to the tree, and what it would cost before any recabling.
data Offer { node: Size, up: Neighbor, own_cost: Int }

// Exchanges nodes until no exchange would save anything, and returns whether it made any.
internal fn exchange(edit forest: Forest) -> Bool {
  proved require forest.is_sound() and forest.shape.is_settled()
  claim never panics
  claim terminates
  claim has_saved(old forest, forest, result) and has_none_left(forest.shape)

  before = forest.cost
  while sweep(edit forest) {
    decreases forest.cost

    proof shapes.cost_fits(forest.shape, 0, 0)
  }

  forest.cost < before
}

// The tree keeps every limit and has as many nodes, and is either cheaper or just as it was.
pub spec fn has_saved(before: Forest, after: Forest, is_cheaper: Bool) -> Bool {
  after.is_sound()
    and identical(after.site, before.site)
    and after.shape.is_settled()
    and after.shape.loose_count() == before.shape.loose_count()
    and if is_cheaper { after.cost < before.cost } else { identical(after.shape, before.shape) }
}

// Tries each end node, and returns whether any was exchanged. An exchange may open up links that
// aren't among the offers, and those wait for the next sweep.
fn sweep(edit forest: Forest) -> Bool {
  spec start = old forest.shape
  proved require forest.is_sound() and start.is_settled()
  claim never panics
  claim terminates
  claim has_saved(old forest, forest, result) and (result or has_none_left(start))

  offers = offers_to(forest)
  if offers.is_empty() {
    prove every end in 0..start.size() {
      if start.is_end(end) { is_worth_its_place(start, end) }
    } by {
      no_offer_no_saving(start, end, offers)
    }

    return false
  }

  var is_cheaper = false
  for node in 0..forest.members.size {
    invariant has_saved(old forest, forest, is_cheaper)
    invariant is_cheaper or every end in 0..node {
      if start.is_end(end) { is_worth_its_place(start, end) }
    }

    proof forests.children_are_listed(forest, node)
    if forest.members[node].up is none or forest.members[node].children.size > 0 { continue }
    if replace_end(edit forest, node, offers) { is_cheaper = true }
  }

  is_cheaper
}

// Gives up an end node for the cheapest offer, if that saves something. Returns whether it did.
fn replace_end(edit forest: Forest, end: Size, offers: [Offer]) -> Bool {
  spec start = old forest.shape
  proved require forest.is_sound() and start.is_settled() and start.is_end(end)
  proved require are_offers(start, offers)
  claim never panics
  claim terminates
  claim has_saved(old forest, forest, result)
  claim if not result and has_every_offer(start, offers) { is_worth_its_place(start, end) }

  proof {
    shapes.dropping_an_end(start, end)
    shapes.one_node_more_is_loose(start, end, start.cut(end))
    shapes.cost_fits(start, 0, 0)
    shapes.cost_fits(start.cut(end), 0, 0)
  }

  (cost, checkpoint) = (forest.cost, forest.checkpoint())
  forest.cut(end)
  place = cheapest_below(forest, offers, cost - forest.cost) else {
    proof if has_every_offer(start, offers) { no_offer_no_saving(start, end, offers) }
    forest.undo_to(checkpoint)
    return false
  }

  attaching.attach(edit forest, place.node, place.up)
  forest.commit()
  true
}

// The cheapest offer that keeps every limit, and that adds less than `saving` to the cost.
fn cheapest_below(forest: Forest, offers: [Offer], saving: Int) -> Place? {
  spec shape = forest.shape
  proved require forest.is_sound() and shape.is_settled() and are_offers(shape, offers)
  claim never panics
  claim terminates
  claim if result is some(place) {
    is_below(shape, place, saving)
  } else {
    every offer in offers { not is_good(shape, offer, saving) }
  }

  prove every offer in offers { offer.own_cost < saving or not is_good(shape, offer, saving) } by {
    own_cost_is_the_least(shape, offer, saving)
  }

  var best: Place? = none, lowest = saving
  for at, offer in offers {
    invariant if best is some(place) {
      is_below(shape, place, saving) and lowest <= saving
    } else {
      lowest == saving and every earlier in offers[..at] { not is_good(shape, earlier, saving) }
    }

    // The later offers are no cheaper, and more load never makes the way to the hub cheaper.
    if offer.own_cost >= lowest { break }
    if not places.fits_alone(forest, offer.node, offer.up) { continue }
    place = places.place_alone(forest, offer.node, offer.up)
    if place.cost < lowest {
      best = place
      lowest = place.cost
    }
  }

  best
}

// Every link from the tree to a loose node that a cable could carry, with the cheapest first.
fn offers_to(forest: Forest) -> List<Offer> {
  spec shape = forest.shape
  proved require forest.is_sound()
  claim never panics
  claim terminates
  claim are_offers(shape, result) and has_every_offer(shape, result)

  site = forest.site
  var offers = List<Offer>()
  for node, load in site.loads {
    if forest.members[node].is_attached or load > site.capacity { continue }
    price = site.price(load)
    for at, up in site.neighbors[node] {
      invariant every offer in offers { is_offer(shape, offer) }
      invariant every done in 0..node { has_offers(shape, offers, done, site.neighbors[done]) }
      invariant has_offers(shape, offers, node, site.neighbors[node][..at])

      if not forest.members[up.node].is_attached { continue }
      proof unfold link_cost(site, up.charge, load)
      offers.push(Offer { node, up, own_cost: up.charge.cost(price) })
    }
  }

  offers.sort_by_int(offer => offer.own_cost)
  offers
}
