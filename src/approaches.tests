import ./plane { Distance, max_coordinate }
import ./small_shapes { segment }

// The distance, how far along the spot is and the side, for a piece that runs east for 100. It
// doesn't matter which way the edge runs.
fn seen(from: (Int, Int), to: (Int, Int)) -> (Int, Int, Side) {
  found = between(segment((0, 0), (100, 0)), each(segment(from, to), segment(to, from)))
  (fractions.root_up(found.gap.ceiling), found.share.of_root(100 * 100), found.side)
}

test "an edge is closest at its nearer end" { expect seen((30, -9), (40, -5)) == (5, 40, :right) }

test "a parallel edge is closest where it's first alongside" {
  (from, along) = each((30, 30), (-30, 0))
  expect seen((from, 5), (150, 5)) == (5, along, :left)
}

test "an edge that touches is met at the first spot" {
  (from, to, along) = each(((60, -5), (65, 5), 63), ((20, 0), (70, 0), 20), ((-5, 0), (5, 0), 0))
  (distance, found_along, _) = seen(from, to)
  expect (distance, found_along) == (0, along)
}

test "an edge past an end is on the side of its closest point" {
  (from, to, expected) = each(
    ((100, 10), (120, -10), (8, 100, Side.left)),
    ((100, -10), (120, 10), (8, 100, Side.right)),
    ((0, 10), (-20, -10), (8, 0, Side.left)),
    ((103, -50), (103, 9), (3, 100, Side.both)),
    ((103, 0), (110, 9), (3, 100, Side.both)),
  )
  expect seen(from, to) == expected
}

test "gaps that differ by far less than a unit are told apart" {
  far = max_coordinate
  point = segment((0, 7), (0, 7))
  level = between(segment((-far, 0), (far, 0)), point)
  tilted = between(segment((-far, -1), (far, 1)), point)
  expect (level.gap.ceiling, tilted.gap.ceiling, tilted.gap.compare(level.gap)) == (49, 49, -1)
}

test "the distance is the least at which the join calls segments near" (a: Segment, b: Segment) {
  distance = fractions.root_up(between(a, b).gap.ceiling)
  if Distance.of(distance) is some(enough) { expect a.is_near(b, enough) }
  if Distance.of(distance - 1) is some(too_little) { expect not a.is_near(b, too_little) }
}
