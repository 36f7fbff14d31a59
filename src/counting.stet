// What can be told of a site without searching it, so that no search is run that can't help.

import ./site { Site }

// If this is false, no tree connects every node. If it's true, there may still be none.
pub fn could_be_full(site: Site) -> Bool {
  claim never panics
  claim terminates

  most_nodes(site, site.capacity) == site.node_count() - 1
    and has_enough_sockets(site)
    and has_all_in_reach(site)
}

// No tree connects more nodes than this, other than the hub, if its branches have this capacity.
pub fn most_nodes(site: Site, capacity: Int) -> Int {
  claim never panics
  claim terminates

  var loads = copy site.loads
  _ = loads.swap_remove(site.hub)
  loads.sort()

  var room = i128(most_links(site, site.hub)) * capacity
  for count, load in loads {
    if load > capacity or load > room { return count }
    room -= load
  }

  loads.size
}

// A full tree has a link for each node but the hub, and each link takes two sockets.
fn has_enough_sockets(site: Site) -> Bool {
  var sockets = i128(0)
  for node in 0..site.node_count() {
    if site.sockets[node] == 0 { return false }
    sockets += most_links(site, node)
  }

  sockets >= 2 * (site.node_count() - 1)
}

fn most_links(site: Site, node: Size) -> Size {
  proved require node < site.node_count()

  min(site.sockets[node], site.neighbors[node].size)
}

// Whether each node has a way to the hub that isn't too long, and doesn't lead through a dead end.
fn has_all_in_reach(site: Site) -> Bool {
  var is_reached = List.filled(site.node_count(), false), layer: List<Size> = [site.hub]
  is_reached[site.hub] = true
  for _ in 0..site.deepest {
    invariant is_reached.size == site.node_count()
      and every node in layer { node < is_reached.size }

    if layer.is_empty() { break }
    for node in replace(edit layer, []) {
      for up in site.neighbors[node] {
        if is_reached[up.node] { continue }
        is_reached[up.node] = true
        if not site.is_dead_end(up.node) { layer.push(up.node) }
      }
    }
  }

  not is_reached.has(false)
}
