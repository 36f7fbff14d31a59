// What a Shuffle needs and what it leaves, and why each move hands the next one a single piece.

part of shuffle

pub spec fn is_ready(forest: Forest, top: Int) -> Bool {
  forest.is_sound() and has_one_piece(forest.shape, top)
}

// Whether this is a tree that keeps every limit, one loose piece, and single nodes.
pub spec fn has_one_piece(shape: Shape, top: Int) -> Bool {
  shape.is_loose(top)
    and shape.is_tidy_but_for(top)
    and shape.is_within_limits()
    and not shape.is_crowded()
}

pub spec fn has_ended_well(
  before: Forest,
  after: Forest,
  top: Int,
  ceiling: Int,
  is_hung: Bool,
) -> Bool {
  if not is_hung { return is_unchanged(before, after) }
  after.is_sound()
    and after.follows(before)
    and after.shape.is_settled()
    and before.shape.gains(top, after.shape)
    and after.cost <= ceiling
}

pub spec fn is_unchanged(before: Forest, after: Forest) -> Bool {
  after.is_sound()
    and identical(after.shape, before.shape)
    and identical(after.history, before.history)
}

// Whether attaching the second shape's piece would attach just what attaching the first's would.
spec fn passes_on(shape: Shape, top: Int, later: Shape, next: Int) -> Bool {
  identical(later.site, shape.site)
    and has_one_piece(later, next)
    and every node in 0..shape.size() {
      (later.is_attached(node) or later.root(node) == next)
        == (shape.is_attached(node) or shape.root(node) == top)
    }
}

proof fn piece_outlasts_cut(shape: Shape, piece: Piece, links: [Blocked], cut: Int) {
  require places.is_piece(shape, piece),
    obstacles.lead_from(shape, piece, links),
    obstacles.is_in_tree(shape, cut)
  claim places.is_piece(shape.cut(cut), piece) and obstacles.lead_from(shape.cut(cut), piece, links)

  prove every handle in piece.handles { places.is_handle(shape.cut(cut), piece.top, handle) } by {
    places.handle_after_cut(shape, cut, piece.top, handle)
  }
}

proof fn displacing_leaves_one_piece(shape: Shape, top: Int, obstacle: Int, place: places.Place) {
  require has_one_piece(shape, top),
    obstacles.is_in_tree(shape, obstacle),
    places.is_place(shape.cut(obstacle), top, place)
  claim passes_on(shape, top, places.placed(shape.cut(obstacle), place), obstacle)

  shapes.cut_keeps_limits(shape, obstacle)
  places.what_attaching_does(shape.cut(obstacle), place.node, place.up)
  prove places.placed(shape.cut(obstacle), place).root(obstacle) == obstacle
}

proof fn riding_leaves_one_piece(shape: Shape, top: Int, carrier: Int, link: Blocked) {
  spec apart = shape.cut(carrier)
  spec node = link.handle.node
  spec up = link.up

  require has_one_piece(shape, top), obstacles.can_ride(shape, top, link, carrier)

  claim apart.can_hang(node, up.node, up.link, up.charge)
    and apart.has_room(up.node, apart.load(apart.root(node)))
  claim passes_on(shape, top, apart.hung(node, up.node, up.link, up.charge), carrier)

  unfold shape.is_within_limits()
  shapes.children_after_cut(shape, carrier, up.node)
  prove apart.free_sockets(up.node) > 0
  shapes.cut_keeps_limits(shape, carrier)
  places.handle_after_cut(shape, carrier, top, link.handle)
  prove apart.root(up.node) == carrier and apart.load(top) == shape.load(top)
  shapes.room_is_decided_at_the_top(apart, up.node, carrier, shape.load(top))
  shapes.cut_keeps_clear(shape, carrier, up.link)
  places.hanging_keeps_limits(apart, top, link.handle, up)
  places.what_attaching_does(apart, node, up)
  prove apart.hung(node, up.node, up.link, up.charge).root(carrier) == carrier
}
