// What it means for links to cross, in terms that only proofs use. geometry.stet is the code that
// finds them.

import ../branchtree { BadLayout, Clash, Link, Position }

pub spec fn is_acceptable(positions: [Position], links: [Link]) -> Bool {
  (every position in positions { is_in_range(position) })
    and every link in links { has_positions(positions, link) }
}

// Whether a reason for refusing the layout is true of it.
pub spec fn is_wrong_with(positions: [Position], links: [Link], reason: BadLayout) -> Bool {
  match reason {
    :out_of_range(node) => node < positions.size and not is_in_range(positions[node])
    :no_position(at) => at < links.size and not has_positions(positions, links[at])
  }
}

pub spec fn is_in_range(position: Position) -> Bool {
  -1_000_000_000 <= position.x <= 1_000_000_000 and -1_000_000_000 <= position.y <= 1_000_000_000
}

spec fn has_positions(positions: [Position], link: Link) -> Bool {
  link.a < positions.size and link.b < positions.size
}

pub spec fn lists_the_crossings(positions: [Position], links: [Link], pairs: [Clash]) -> Bool {
  (every pair in pairs { is_crossing(positions, links, pair.first, pair.second) })
    and every first in 0..links.size, second in 0..links.size {
      if is_crossing(positions, links, first, second) { has_pair(pairs, first, second) }
    }
}

pub spec fn has_pair(pairs: [Clash], first: Int, second: Int) -> Bool {
  any pair in pairs { pair.first == first and pair.second == second }
}

// Each pair comes after the last, so none comes twice.
pub spec fn is_in_order(pairs: [Clash]) -> Bool {
  every at in 1..pairs.size { is_before(pairs[at - 1], pairs[at].first, pairs[at].second) }
}

pub spec fn is_before(pair: Clash, first: Int, second: Int) -> Bool {
  pair.first < first or (pair.first == first and pair.second < second)
}

pub spec fn is_crossing(positions: [Position], links: [Link], first: Int, second: Int) -> Bool {
  if not 0 <= first < second < links.size { return false }
  (p, q) = (links[first], links[second])
  p.a != p.b
    and q.a != q.b
    and has_positions(positions, p)
    and has_positions(positions, q)
    and cross(positions[p.a], positions[p.b], positions[q.a], positions[q.b])
}

// A point that's first / parts of the way along one line, and second / parts along another. These
// numbers can be of any size. Ends are whole numbers, so lines that meet do so at such a fraction.
pub spec data Meeting { first: Int, second: Int, parts: Int }

// Whether the lines from a to b and from c to d share a point that isn't an end of both.
pub spec fn cross(a: Position, b: Position, c: Position, d: Position) -> Bool {
  opaque

  any meeting: Meeting { cross_at(a, b, c, d, meeting) }
}

pub spec fn cross_at(a: Position, b: Position, c: Position, d: Position, at: Meeting) -> Bool {
  at.parts > 0
    and 0 <= at.first <= at.parts
    and 0 <= at.second <= at.parts
    and at.parts * a.x + at.first * (b.x - a.x) == at.parts * c.x + at.second * (d.x - c.x)
    and at.parts * a.y + at.first * (b.y - a.y) == at.parts * c.y + at.second * (d.y - c.y)
    and not (is_end(a, b, at.first, at.parts) and is_end(c, d, at.second, at.parts))
}

spec fn is_end(from: Position, to: Position, along: Int, parts: Int) -> Bool {
  along == 0 or along == parts or from == to
}
