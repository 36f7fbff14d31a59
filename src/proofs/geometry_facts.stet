// Why three areas and two overlaps decide whether there's a point at which two lines cross.

part of geometry

spec fn lists_those_before(
  positions: [Position],
  links: [Link],
  pairs: [Clash],
  first: Int,
  second: Int,
) -> Bool {
  rules.is_in_order(pairs)
    and (every pair in pairs {
      rules.is_crossing(positions, links, pair.first, pair.second)
        and rules.is_before(pair, first, second)
    })
    and every i in 0..links.size, j in 0..links.size {
      if (i < first or (i == first and j < second)) and rules.is_crossing(positions, links, i, j) {
        rules.has_pair(pairs, i, j)
      }
    }
}

spec fn are_in_range(a: Position, b: Position, c: Position, d: Position) -> Bool {
  rules.is_in_range(a) and rules.is_in_range(b) and rules.is_in_range(c) and rules.is_in_range(d)
}

spec fn area_of(a: Position, b: Position, c: Position, d: Position) -> Int {
  (b.x - a.x) * (d.y - c.y) - (b.y - a.y) * (d.x - c.x)
}

spec fn is_fraction(part: Int, whole: Int) -> Bool { min(0, whole) <= part <= max(0, whole) }

spec fn fractions_cross(first: Int, second: Int, whole: Int) -> Bool {
  is_fraction(first, whole)
    and is_fraction(second, whole)
    and not ((first == 0 or first == whole) and (second == 0 or second == whole))
}

spec fn overlaps(a: Int, b: Int, c: Int, d: Int) -> Bool {
  min(a, b) < max(c, d) and min(c, d) < max(a, b)
}

// Whether a meeting is at the same place on both lines, in one coordinate.
spec fn agrees(a: Int, b: Int, c: Int, d: Int, at: Meeting) -> Bool {
  at.parts * a + at.first * (b - a) == at.parts * c + at.second * (d - c)
}

spec fn stretches_cross_at(a: Int, b: Int, c: Int, d: Int, at: Meeting) -> Bool {
  at.parts > 0
    and 0 <= at.first <= at.parts
    and 0 <= at.second <= at.parts
    and agrees(a, b, c, d, at)
    and ((0 < at.first < at.parts and a != b) or (0 < at.second < at.parts and c != d))
}

proof fn a_meeting_is_enough(a: Position, b: Position, c: Position, d: Position, at: Meeting) {
  require rules.cross_at(a, b, c, d, at)
  claim rules.cross(a, b, c, d)
}

// This is Cramer's rule.
proof fn meeting_is_at_the_areas(a: Position, b: Position, c: Position, d: Position, at: Meeting) {
  require agrees(a.x, b.x, c.x, d.x, at), agrees(a.y, b.y, c.y, d.y, at)
  claim at.first * area_of(a, b, c, d) == at.parts * area_of(a, c, c, d)
  claim at.second * area_of(a, b, c, d) == at.parts * area_of(a, c, a, b)
}

proof fn crossing_at_an_angle(a: Position, b: Position, c: Position, d: Position) {
  spec whole = area_of(a, b, c, d)
  spec first = area_of(a, c, c, d)
  spec second = area_of(a, c, a, b)

  require whole != 0

  claim rules.cross(a, b, c, d) == fractions_cross(first, second, whole)

  prove every at: Meeting {
    if rules.cross_at(a, b, c, d, at) { fractions_cross(first, second, whole) }
  } by {
    meeting_is_at_the_areas(a, b, c, d, at)
  }

  if not fractions_cross(first, second, whole) { return }
  if whole > 0 {
    a_meeting_is_enough(a, b, c, d, Meeting { first, second, parts: whole })
  } else {
    a_meeting_is_enough(a, b, c, d, Meeting { first: -first, second: -second, parts: -whole })
  }
}

proof fn a_meeting_means_overlap(a: Int, b: Int, c: Int, d: Int, at: Meeting) {
  claim if stretches_cross_at(a, b, c, d, at) { overlaps(a, b, c, d) }
}

// Stretches that overlap have an end of one inside the other, or else the same middle.
spec fn meeting_of(a: Int, b: Int, c: Int, d: Int) -> Meeting {
  opaque

  claim if overlaps(a, b, c, d) { stretches_cross_at(a, b, c, d, result) }

  (one, other) = (max(a - b, b - a), max(c - d, d - c))
  if min(a, b) < c < max(a, b) {
    Meeting { first: max(c - a, a - c), second: 0, parts: one }
  } else if min(a, b) < d < max(a, b) {
    Meeting { first: max(d - a, a - d), second: one, parts: one }
  } else if min(c, d) < a < max(c, d) {
    Meeting { first: 0, second: max(a - c, c - a), parts: other }
  } else if min(c, d) < b < max(c, d) {
    Meeting { first: other, second: max(b - c, c - b), parts: other }
  } else {
    Meeting { first: 1, second: 1, parts: 2 }
  }
}

// On a line that isn't upright, x decides y.
proof fn x_decides_y(a: Position, b: Position, c: Position, d: Position, at: Meeting) {
  require area_of(a, b, c, d) == 0, area_of(a, c, c, d) == 0, area_of(a, c, a, b) == 0
  require agrees(a.x, b.x, c.x, d.x, at), a.x != b.x or c.x != d.x
  claim agrees(a.y, b.y, c.y, d.y, at)

  off_y = at.first * (b.y - a.y) - at.second * (d.y - c.y) - at.parts * (c.y - a.y)
  prove off_y * (b.x - a.x) == 0 and off_y * (d.x - c.x) == 0
}

spec fn mirrored(position: Position) -> Position { Position { x: position.y, y: position.x } }

spec fn overlap_on_one_line(a: Position, b: Position, c: Position, d: Position) -> Bool {
  area_of(a, c, c, d) == 0
    and area_of(a, c, a, b) == 0
    and (overlaps(a.x, b.x, c.x, d.x) or overlaps(a.y, b.y, c.y, d.y))
}

proof fn crossing_on_one_line(a: Position, b: Position, c: Position, d: Position) {
  require area_of(a, b, c, d) == 0
  claim rules.cross(a, b, c, d) == overlap_on_one_line(a, b, c, d)

  prove every at: Meeting {
    if rules.cross_at(a, b, c, d, at) { overlap_on_one_line(a, b, c, d) }
  } by {
    meeting_is_at_the_areas(a, b, c, d, at)
    a_meeting_means_overlap(a.x, b.x, c.x, d.x, at)
    a_meeting_means_overlap(a.y, b.y, c.y, d.y, at)
  }

  if not overlap_on_one_line(a, b, c, d) { return }

  // A meeting in the coordinate that overlaps is a meeting in the other too.
  if overlaps(a.x, b.x, c.x, d.x) {
    meeting = meeting_of(a.x, b.x, c.x, d.x)
    x_decides_y(a, b, c, d, meeting)
    a_meeting_is_enough(a, b, c, d, meeting)
  } else {
    meeting = meeting_of(a.y, b.y, c.y, d.y)
    x_decides_y(mirrored(a), mirrored(b), mirrored(c), mirrored(d), meeting)
    a_meeting_is_enough(a, b, c, d, meeting)
  }
}

proof fn one_side_is_no_crossing(a: Position, b: Position, c: Position, d: Position) {
  require area_of(a, c, a, b).sign() == area_of(a, d, a, b).sign(), area_of(a, c, a, b) != 0
  claim not rules.cross(a, b, c, d)

  // So the lines would meet before c or after d.
  prove area_of(a, b, c, d) == area_of(a, c, a, b) - area_of(a, d, a, b)

  if area_of(a, b, c, d) != 0 {
    crossing_at_an_angle(a, b, c, d)
  } else {
    crossing_on_one_line(a, b, c, d)
  }
}
