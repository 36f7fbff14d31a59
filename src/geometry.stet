// Finds the links that cross. It only multiplies whole numbers, so nothing is rounded.

import ../branchtree { BadLayout, Clash, Link, Position }

// Within this, the difference of two products of differences fits in an Int.
const farthest = 1_000_000_000

type Coordinate = Int where -farthest <= it <= farthest
data Point { x: Coordinate, y: Coordinate }
data Segment { from: Point, to: Point }

pub fn crossing_pairs(positions: [Position], links: [Link]) -> List<Clash> fails BadLayout {
  validate(positions, links)
  points = positions.map(position => Point { x: position.x, y: position.y })
  segments = links.map(link => Segment { from: points[link.a], to: points[link.b] })
  var pairs = List<Clash>()
  for first, link in links {
    if link.a == link.b { continue }
    for second in first + 1..links.size {
      if cross(segments[first], segments[second]) and links[second].a != links[second].b {
        pairs.push(Clash { first, second })
      }
    }
  }

  pairs
}

fn validate(positions: [Position], links: [Link]) fails BadLayout {
  if positions.find_where(position => not is_in_range(position)) is some(node) {
    fail :out_of_range(node)
  }

  if links.find_where(link => max(link.a, link.b) >= positions.size) is some(link) {
    fail :no_position(link)
  }
}

fn is_in_range(position: Position) -> Bool {
  -farthest <= position.x <= farthest and -farthest <= position.y <= farthest
}

// Whether two segments share a point that isn't an end of both.
fn cross(p: Segment, q: Segment) -> Bool {
  // Their lines meet at along_p / whole of the way along p, and at along_q / whole along q.
  gap = Segment { from: p.from, to: q.from }
  (whole, along_p, along_q) = (area(p, q), area(gap, q), area(gap, p))
  if whole != 0 {
    return is_between(along_p, whole)
      and is_between(along_q, whole)
      and (is_inside(along_p, whole) or is_inside(along_q, whole))
  }

  // They're parallel, or one is a single point. So they can only meet if they're on one line.
  along_p == 0
    and along_q == 0
    and (overlap(p.from.x, p.to.x, q.from.x, q.to.x) or overlap(p.from.y, p.to.y, q.from.y, q.to.y))
}

// The signed area of a parallelogram whose sides are like these. It's 0 if they're parallel.
fn area(p: Segment, q: Segment) -> Int {
  (p.to.x - p.from.x) * (q.to.y - q.from.y) - (p.to.y - p.from.y) * (q.to.x - q.from.x)
}

fn is_between(part: Int, whole: Int) -> Bool { min(0, whole) <= part <= max(0, whole) }
fn is_inside(part: Int, whole: Int) -> Bool { min(0, whole) < part < max(0, whole) }

// Whether the stretches from a to b and from c to d share a number that isn't an end of both.
fn overlap(a: Int, b: Int, c: Int, d: Int) -> Bool { min(a, b) < max(c, d) and min(c, d) < max(a, b) }
