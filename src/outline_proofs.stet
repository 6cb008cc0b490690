// The lemmas that tie an outline's edges to its shape.
part of outlines

spec fn path_edges(path: [Point], area: Int?) -> [Edge] {
  pieces = nearness.path_segments(path)
  range_list(0, pieces.size).map(i => Edge { segment: pieces[i], area, is_first: i == 0 })
}

spec fn ring_edges(rings: [Points], area: Int?) -> [Edge] {
  rings.flat_map(ring => path_edges(nearness.ring_path(ring), area))
}

spec fn part_edges(part: Part, index: Int) -> [Edge] {
  match part {
    :line(points) => path_edges(points, none)
    :area(rings) => ring_edges(rings, index)
  }
}

// The edges of the first `count` parts.
spec fn edges_of(shape: Shape, count: Int) -> [Edge] {
  if not (0 < count <= shape.parts.size) { return [] }
  edges_of(shape, count - 1) + part_edges(shape.parts[count - 1], count - 1)
}

spec fn segments_in(edges: [Edge]) -> [Segment] { edges.map(edge => edge.segment) }

proof fn path_edges_match(path: [Point], area: Int?) {
  claim segments_in(path_edges(path, area)) == nearness.path_segments(path)
  claim every edge in path_edges(path, area) { edge.area == area }
}

proof fn ring_edges_match(rings: [Points], area: Int?) {
  claim segments_in(ring_edges(rings, area))
    == rings.flat_map(ring => nearness.path_segments(nearness.ring_path(ring)))
  claim every edge in ring_edges(rings, area) { edge.area == area }

  if rings.last() is some(last) {
    ring_edges_match(rings[..rings.size - 1], area)
    path_edges_match(nearness.ring_path(last), area)
  }
}

proof fn part_edges_match(part: Part, index: Size) {
  claim segments_in(part_edges(part, index)) == nearness.part_segments(part)
  claim every edge in part_edges(part, index) {
    if part is :area(_) { edge.area == index } else { edge.area is none }
  }

  match part {
    :line(points) => path_edges_match(points, none)
    :area(rings) => ring_edges_match(rings, index)
  }
}

proof fn edges_match(shape: Shape, count: Int) {
  require 0 <= count <= shape.parts.size
  claim segments_in(edges_of(shape, count))
    == shape.parts[..count].flat_map(part => nearness.part_segments(part))

  if count > 0 {
    edges_match(shape, count - 1)
    part_edges_match(shape.parts[count - 1], count - 1)
  }
}

proof fn path_is_in_box(path: [Point], box: Bounds) {
  require every point in path { box.has(point) }
  claim every segment in nearness.path_segments(path) { box.holds(segment.bounds()) }
}

proof fn part_is_in_box(part: Part, box: Bounds) {
  require every point: Point {
    if part.has_corner(point) { box.has(point) }
  }

  claim every segment in nearness.part_segments(part) { box.holds(segment.bounds()) }

  match part {
    :line(points) => {
      prove every point in points { part.has_corner(point) }
      path_is_in_box(points, box)
    }
    :area(rings) => {
      prove every ring in rings {
        every segment in nearness.path_segments(nearness.ring_path(ring)) {
          box.holds(segment.bounds())
        }
      } by {
        prove every point in ring { part.has_corner(point) }
        path_is_in_box(nearness.ring_path(ring), box)
      }
    }
  }
}
