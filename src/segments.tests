import ./model
import ./plane { max_coordinate }
import ./small_shapes { Small, segment }

type Reach = Int where 0 <= it <= 9

test "a point exactly at the distance is near" {
  slope = segment((0, 0), (8, 6))
  point = each(Point { x: 1, y: 7 }, Point { x: -3, y: -4 }, Point { x: 13, y: 6 })
  expect slope.is_near_point(point, 5)
  expect not slope.is_near_point(point, 4)
}

test "segments that cross, touch or overlap are at distance 0" {
  other = each(
    segment((2, -9), (3, 9)),
    segment((4, 0), (4, 5)),
    segment((-3, 0), (1, 0)),
    segment((2, 0), (2, 0)),
  )
  expect segment((0, 0), (4, 0)).is_near(other, 0)
  expect not segment((0, 0), (4, 0)).is_near(segment((5, 0), (9, 0)), 0)
}

test "one unit matters across the whole world" {
  scale = max_coordinate / 8
  slope = segment((-8, -6), (8, 6), scale)
  point = Point { x: -3 * scale, y: 4 * scale }
  expect slope.is_near_point(point, 5 * scale)
  expect not slope.is_near_point(point, 5 * scale - 1)
  expect not slope.is_near_point(Point { ..point, y: point.y + 1 }, 5 * scale)
}

test "segments agree with the model at any scale" (ends: [(Small, Small); 4], distance: Reach) {
  [a, b, c, d] = ends.map(end => (Int(end.0), Int(end.1))) else panic("there are four ends")
  for scale in [1, 1_000_003, max_coordinate / 9] {
    expect segment(a, b, scale).is_near(segment(c, d, scale), distance * scale)
      == model.are_lines_near(a, b, c, d, distance)
  }
}

test "segments of any size give the same answer either way round" (
  a: Segment,
  b: Segment,
  distance: Distance,
) {
  expect a.is_near(b, distance) == b.is_near(Segment { from: a.to, to: a.from }, distance)
}
