// Finds the links that cross. It only multiplies whole numbers, so nothing is rounded.

part proofs/geometry_facts

import ../branchtree { BadLayout, Clash, Link, Position }
import ./crossing_rules as rules { Meeting }

// Within this, the difference of two products of differences fits in an Int.
const farthest = 1_000_000_000

pub fn crossing_pairs(positions: [Position], links: [Link]) -> List<Clash> fails BadLayout {
  claim never panics
  claim terminates
  claim succeeds == rules.is_acceptable(positions, links)
  claim if fails reason { rules.is_wrong_with(positions, links, reason) }
  claim if succeeds {
    rules.lists_the_crossings(positions, links, result) and rules.is_in_order(result)
  }

  validate(positions, links)
  var pairs = List<Clash>()
  for first, p in links {
    sides = sides_of(positions, positions[p.a], positions[p.b])
    for second in first + 1..links.size {
      invariant lists_those_before(positions, links, pairs, first, second)

      q = links[second]
      if p.a == p.b or q.a == q.b { continue }

      // This is enough to rule out most pairs.
      if sides[q.a] == sides[q.b] and sides[q.a] != 0 {
        proof one_side_is_no_crossing(
          positions[p.a],
          positions[p.b],
          positions[q.a],
          positions[q.b],
        )
        continue
      }

      if cross(positions[p.a], positions[p.b], positions[q.a], positions[q.b]) {
        pairs.push(Clash { first, second })
      }
    }
  }

  pairs
}

fn validate(positions: [Position], links: [Link]) fails BadLayout {
  claim succeeds == rules.is_acceptable(positions, links)
  claim if fails reason { rules.is_wrong_with(positions, links, reason) }

  if positions.find_where(position => not is_in_range(position)) is some(node) {
    fail :out_of_range(node)
  }

  if links.find_where(link => max(link.a, link.b) >= positions.size) is some(link) {
    fail :no_position(link)
  }
}

fn is_in_range(position: Position) -> Bool {
  -farthest <= position.x <= farthest and -farthest <= position.y <= farthest
}

// Which side of the line through a and b each position is on. It's 0 for one that's on the line.
fn sides_of(positions: [Position], a: Position, b: Position) -> List<Int> {
  proved require every c in positions { are_in_range(a, b, c, c) }
  claim never panics
  claim result.size == positions.size
    and every at, side in result { side == area_of(a, positions[at], a, b).sign() }

  positions.map(c => area(a, c, a, b).sign())
}

// Whether the lines from a to b and from c to d share a point that isn't an end of both.
fn cross(a: Position, b: Position, c: Position, d: Position) -> Bool {
  proved require are_in_range(a, b, c, d)
  claim never panics
  claim result == rules.cross(a, b, c, d)

  // Drawn on, they'd meet at first / whole of the way along one, and second / whole along the
  // other.
  (whole, first, second) = (area(a, b, c, d), area(a, c, c, d), area(a, c, a, b))
  if whole != 0 {
    proof crossing_at_an_angle(a, b, c, d)
    return is_between(first, whole)
      and is_between(second, whole)
      and (is_inside(first, whole) or is_inside(second, whole))
  }

  // They're parallel, or one is a single point. So they can only meet if they're on one line.
  proof crossing_on_one_line(a, b, c, d)
  first == 0 and second == 0 and (overlap(a.x, b.x, c.x, d.x) or overlap(a.y, b.y, c.y, d.y))
}

// The signed area of a parallelogram with sides like a to b and c to d. It's 0 if they're parallel.
fn area(a: Position, b: Position, c: Position, d: Position) -> Int {
  proved require are_in_range(a, b, c, d)
  claim never panics
  claim result == area_of(a, b, c, d)

  (b.x - a.x) * (d.y - c.y) - (b.y - a.y) * (d.x - c.x)
}

fn is_between(part: Int, whole: Int) -> Bool { min(0, whole) <= part <= max(0, whole) }
fn is_inside(part: Int, whole: Int) -> Bool { min(0, whole) < part < max(0, whole) }

// Whether the stretches from a to b and from c to d share a number that isn't an end of both.
fn overlap(a: Int, b: Int, c: Int, d: Int) -> Bool {
  min(a, b) < max(c, d) and min(c, d) < max(a, b)
}
