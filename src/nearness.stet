// What it means for two shapes to be near. This is only used by claims, and is never built.
import ./plane { Point }
import ./segments { Segment }
import ./shapes { Part, Points, Shape }

// A ring's path starts at its last point, unless that's its first already.
pub spec fn path_from(start: Point, points: Points) -> [Point] {
  claim result.size > 0 and result[0] == start

  if start == points[0] { points } else { [start] + points }
}

pub spec fn ring_path(ring: Points) -> [Point] { path_from(ring[ring.size - 1], ring) }

// A path with one point is a segment of no length.
pub spec fn path_segments(path: [Point]) -> [Segment] {
  if path.size == 1 { return [Segment { from: path[0], to: path[0] }] }
  range_list(1, path.size).map(i => Segment { from: path[i - 1], to: path[i] })
}

pub spec fn rings_segments(rings: [Points]) -> [Segment] {
  rings.flat_map(ring => path_segments(ring_path(ring)))
}

pub spec fn part_segments(part: Part) -> [Segment] {
  match part {
    :line(points) => path_segments(points)
    :area(rings) => rings_segments(rings)
  }
}

pub spec fn shape_segments(shape: Shape) -> [Segment] {
  shape.parts.flat_map(part => part_segments(part))
}

pub spec fn crossings(border: [Segment], point: Point) -> Int {
  border.count(segment => segment.crosses_ray(point))
}

// The even-odd rule, for each area by itself.
pub spec fn encloses(shape: Shape, point: Point) -> Bool {
  any part in shape.parts {
    part is :area(_) and crossings(part_segments(part), point) % 2 == 1
  }
}

pub spec fn are_edges_near(one: Shape, other: Shape, distance: Int) -> Bool {
  any ours in shape_segments(one) {
    any theirs in shape_segments(other) { ours.comes_within(theirs, distance) }
  }
}

pub spec fn has_corner(shape: Shape, point: Point) -> Bool {
  any part in shape.parts { part.has_corner(point) }
}

pub spec fn encloses_corner(one: Shape, other: Shape) -> Bool {
  any corner: Point { has_corner(other, corner) and encloses(one, corner) }
}

pub spec fn are_near(one: Shape, other: Shape, distance: Int) -> Bool {
  are_edges_near(one, other, distance) or encloses_corner(one, other) or encloses_corner(other, one)
}
