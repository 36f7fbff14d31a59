// Which links are listed as crossing.

import branchtree { BadLayout, Clash, Link, Position }

fn pairs_of(positions: [(Int, Int)], links: [(Int, Int)]) -> List<(Int, Int)> {
  found = branchtree.crossings(
    positions.map(((x, y)) => Position { x, y }),
    links.map(((a, b)) => Link { a, b, length: 1 }),
  )
  found.map(pair => (Int(pair.first), Int(pair.second)))
}

test "links cross if they overlap or one runs over the other's end, but not end to end" {
  positions = [(0, 0), (10, 0), (10, 10), (0, 10), (5, 0)]
  links = [(0, 2), (1, 3), (0, 1), (0, 4), (4, 2), (4, 1), (4, 4), (2, 0)]
  expect pairs_of(positions, links) == [(0, 1), (0, 7), (1, 4), (1, 7), (2, 3), (2, 4), (2, 5)]
  expect pairs_of(positions, links + [each((0, 5), (5, 0), (5, 5))]) fails :no_position(8)
}

const far = 1_000_000_000

fn with_last_at(x: Int, y: Int) -> List<(Int, Int)> {
  pairs_of([(-far, -far), (far, far - 1), (far - 1, far - 2), (x, y)], [(0, 1), (2, 3)])
}

test "the answer is exact at the largest coordinates" {
  expect with_last_at(far, -far) == []
  expect with_last_at(-far, far) == [(0, 1)]
  corners = [(-far, -far), (far, far), (-far, far), (far, -far)]
  expect pairs_of(corners, [(0, 1), (2, 3)]) == [(0, 1)]
}

test "a coordinate that's out of range is refused, even if its node has no link" {
  beyond = each(far + 1, -far - 1, Int.max_value(), Int.min_value())
  expect with_last_at(beyond, 0) fails :out_of_range(3)
  expect pairs_of([(0, 0), (0, beyond)], []) fails :out_of_range(1)
}

test "a coordinate that's out of range is reported before a link's missing position" {
  expect pairs_of([(0, 0), (far + 1, 0)], [(0, 2)]) fails :out_of_range(1)
}

test "nodes may share a position" {
  positions = [(0, 0), (2, 0), (2, 0), (4, 0)]
  expect pairs_of(positions, [(0, 1), (2, 3), (1, 2)]) == []
  expect pairs_of(positions, [(1, 2), (0, 3)]) == [(0, 1)]
}

expect pairs_of([], []) == []

test "each refusal names its node or its link" {
  expect "{BadLayout.out_of_range(3)}".starts_with("node 3 has a coordinate outside")
  expect "{BadLayout.no_position(8)}" == "link 8 ends at a node that has no position"
}

// The points at each 1 / parts of the way from a to b, with their coordinates times parts.
fn points_along(a: (Int, Int), b: (Int, Int), parts: Int) -> List<(Int, Int)> {
  List.filled_by(
    parts + 1,
    step => (parts * a.0 + step * (b.0 - a.0), parts * a.1 + step * (b.1 - a.1)),
  )
}

// On a grid this small, two links that meet do so at some number of 840ths along each.
test "on a small grid, the pairs are those that share a point that isn't an end of both" {
  grid = List.filled_by(9, at => (at % 3, at / 3))
  var links = List<(Int, Int)>()
  for a in 0..9 {
    for b in 0..9 { links.push((a, 9 + b)) }
  }

  lines = links.map(((a, b)) => points_along(grid[a], grid[b - 9], 840))
  var expected = List<(Int, Int)>()
  for first, line in lines {
    on_line = Set.of(line)
    for second in first + 1..lines.size {
      other = lines[second]
      ends = [line[0], line[840]].filter(end => end == other[0] or end == other[840])
      if other.any(point => on_line.has(point) and not ends.has(point)) {
        expected.push((first, second))
      }
    }
  }

  expect pairs_of(grid + grid, links) == expected
}
