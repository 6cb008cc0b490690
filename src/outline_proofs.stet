// The lemmas that tie an outline's edges to its shape.
part of outlines

spec fn path_edges(path: [Point], area: Int?) -> [Edge] {
  pieces = nearness.path_segments(path)
  range_list(0, pieces.size).map(i => Edge { segment: pieces[i], area, is_first: i == 0 })
}

spec fn ring_edges(rings: [Points], area: Int?) -> [Edge] {
  rings.flat_map(ring => path_edges(nearness.ring_path(ring), area))
}

spec fn part_edges(part: Part, index: Int) -> [Edge] {
  match part {
    :line(points) => path_edges(points, none)
    :area(rings) => ring_edges(rings, index)
  }
}

// The edges of the first `count` parts.
spec fn edges_of(shape: Shape, count: Int) -> [Edge] {
  if not (0 < count <= shape.parts.size) { return [] }
  edges_of(shape, count - 1) + part_edges(shape.parts[count - 1], count - 1)
}

spec fn segments_in(edges: [Edge]) -> [Segment] { edges.map(edge => edge.segment) }

proof fn path_edges_match(path: [Point], area: Int?) {
  claim segments_in(path_edges(path, area)) == nearness.path_segments(path)
  claim every edge in path_edges(path, area) { edge.area == area }
}

proof fn ring_edges_match(rings: [Points], area: Int?) {
  claim segments_in(ring_edges(rings, area)) == nearness.rings_segments(rings)
  claim every edge in ring_edges(rings, area) { edge.area == area }

  if rings.last() is some(last) { ring_edges_match(rings[..rings.size - 1], area) }
}

proof fn part_edges_match(part: Part, index: Size) {
  claim segments_in(part_edges(part, index)) == nearness.part_segments(part)
  claim every edge in part_edges(part, index) {
    if part is :area(_) { edge.area == index } else { edge.area is none }
  }

  match part {
    :line(points) => path_edges_match(points, none)
    :area(rings) => ring_edges_match(rings, index)
  }
}

proof fn edges_match(shape: Shape, count: Int) {
  require 0 <= count <= shape.parts.size
  claim segments_in(edges_of(shape, count))
    == shape.parts[..count].flat_map(part => nearness.part_segments(part))

  if count > 0 {
    edges_match(shape, count - 1)
    part_edges_match(shape.parts[count - 1], count - 1)
  }
}

spec fn holds_corners(box: Bounds, shape: Shape) -> Bool {
  every part in shape.parts {
    every point: Point {
      if part.has_corner(point) { box.has(point) }
    }
  }
}

proof fn shape_is_in_box(shape: Shape, box: Bounds) {
  require holds_corners(box, shape)
  claim every segment in nearness.shape_segments(shape) { box.holds(segment.bounds()) }

  prove every part in shape.parts {
    every segment in nearness.part_segments(part) { box.holds(segment.bounds()) }
  }
}

spec fn area_crossings(edges: [Edge], area: Int, point: Point) -> Int {
  edges.count(edge => edge.area is some(own) and own == area and edge.segment.crosses_ray(point))
}

spec fn come_no_earlier(edges: [Edge], start: Int, area: Int?) -> Bool {
  every at in max(start, 0)..edges.size {
    if area is some(earlier) and edges[at].area is some(later) { earlier <= later }
  }
}

spec fn are_areas_together(edges: [Edge]) -> Bool {
  every at in 0..edges.size { come_no_earlier(edges, at, edges[at].area) }
}

proof fn areas_are_together(shape: Shape, count: Int) {
  require 0 <= count <= shape.parts.size
  claim are_areas_together(edges_of(shape, count))
  claim every edge in edges_of(shape, count) {
    if edge.area is some(area) { area < count }
  }

  if count > 0 { areas_are_together(shape, count - 1) }
}

proof fn crossings_match(shape: Shape, count: Int, area: Int, point: Point) {
  require 0 <= count <= shape.parts.size
  claim area_crossings(edges_of(shape, count), area, point)
    == if 0 <= area < count and shape.parts[area] is :area(_) {
      nearness.crossings(nearness.part_segments(shape.parts[area]), point)
    } else {
      0
    }

  if count > 0 {
    part = shape.parts[count - 1]
    crossings_match(shape, count - 1, area, point)
    part_edges_match(part, count - 1)
    prove area_crossings(part_edges(part, count - 1), area, point)
      == if area == count - 1 and part is :area(_) {
        nearness.crossings(segments_in(part_edges(part, count - 1)), point)
      } else {
        0
      }
  }
}

proof fn odd_area_encloses(shape: Shape, point: Point) {
  claim nearness.encloses(shape, point) == any area: Int {
    area_crossings(edges_of(shape, shape.parts.size), area, point) % 2 == 1
  }

  if shape.parts.find_where(
    part => part is :area(_) and nearness.crossings(nearness.part_segments(part), point) % 2 == 1
  ) is some(found) {
    crossings_match(shape, shape.parts.size, found, point)
  }
}

// A ray from the left of the box crosses a path whenever the path passes its level.
proof fn path_passes_level(path: [Point], box: Bounds, point: Point) {
  require path.size > 0, point.x < box.left
  require every segment in nearness.path_segments(path) { box.holds(segment.bounds()) }
  claim (nearness.crossings(nearness.path_segments(path), point) % 2 == 1)
    == ((path[0].y > point.y) != (path[path.size - 1].y > point.y))

  pieces = nearness.path_segments(path)
  prove every done in 0..path.size {
    (nearness.crossings(pieces[..done], point) % 2 == 1)
      == ((path[0].y > point.y) != (path[done].y > point.y))
  }
}

proof fn rings_pass_level_evenly(rings: [Points], box: Bounds, point: Point) {
  require point.x < box.left
  require every segment in nearness.rings_segments(rings) { box.holds(segment.bounds()) }

  claim nearness.crossings(nearness.rings_segments(rings), point) % 2 == 0

  if rings.last() is some(last) {
    rings_pass_level_evenly(rings[..rings.size - 1], box, point)
    path_passes_level(nearness.ring_path(last), box, point)
  }
}

proof fn enclosed_point_is_in_box(shape: Shape, box: Bounds, point: Point) {
  require every segment in nearness.shape_segments(shape) { box.holds(segment.bounds()) }
  claim if nearness.encloses(shape, point) { box.has(point) }

  prove every part in shape.parts {
    if part is :area(_) and not box.has(point) {
      nearness.crossings(nearness.part_segments(part), point) % 2 == 0
    }
  } by {
    prove every segment in nearness.part_segments(part) { box.holds(segment.bounds()) }
    if point.x < box.left and part is :area(rings) { rings_pass_level_evenly(rings, box, point) }
  }
}

// After `done` edges, only `area` can have an odd count, and no earlier area has an edge to come.
spec fn has_counted(edges: [Edge], done: Int, point: Point, area: Int?, is_odd: Bool) -> Bool {
  0 <= done <= edges.size
    and come_no_earlier(edges, done, area)
    and (area is not none or not is_odd)
    and every other: Int {
      (area_crossings(edges[..done], other, point) % 2 == 1) == (is_odd and area == other)
    }
}

proof fn skipping_keeps_count(
  edges: [Edge],
  done: Int,
  end: Int,
  point: Point,
  area: Int?,
  is_odd: Bool,
) {
  require has_counted(edges, done, point, area, is_odd), done <= end <= edges.size
  require every at in done..end { not edges[at].segment.crosses_ray(point) }
  claim has_counted(edges, end, point, area, is_odd)
}

proof fn edge_adds_to_count(edges: [Edge], at: Int, point: Point, area: Int?, is_odd: Bool) {
  require has_counted(edges, at, point, area, is_odd), at < edges.size, are_areas_together(edges)
  claim if not edges[at].segment.crosses_ray(point) or edges[at].area is none {
    has_counted(edges, at + 1, point, area, is_odd)
  } else if edges[at].area != area and is_odd {
    area is some(finished) and area_crossings(edges, finished, point) % 2 == 1
  } else {
    has_counted(edges, at + 1, point, edges[at].area, not is_odd)
  }

  prove come_no_earlier(edges, at, edges[at].area)
}

proof fn boxes_of_near_shapes_meet(
  one: Shape,
  our_box: Bounds,
  other: Shape,
  their_box: Bounds,
  distance: Distance,
) {
  require holds_corners(our_box, one), holds_corners(their_box, other)
  claim if nearness.are_near(one, other, distance) { our_box.grown(distance).meets(their_box) }

  shape_is_in_box(one, our_box)
  shape_is_in_box(other, their_box)
  prove every ours in nearness.shape_segments(one) {
    every theirs in nearness.shape_segments(other) {
      if ours.comes_within(theirs, distance) { our_box.grown(distance).meets(their_box) }
    }
  } by {
    segments.near_boxes_meet(ours, theirs, distance)
  }

  prove every corner: Point {
    (not nearness.encloses(one, corner) or our_box.has(corner))
      and (not nearness.encloses(other, corner) or their_box.has(corner))
  } by {
    enclosed_point_is_in_box(one, our_box, corner)
    enclosed_point_is_in_box(other, their_box, corner)
  }
}

proof fn runs_hold_edges(outline: Outline, height: Int) {
  require 0 <= height <= outline.levels.size
  claim every at, edge in outline.edges {
    above = run_above(at, height)
    height == 0
      or (0 <= above < outline.levels[height - 1].size
        and outline.levels[height - 1][above].holds(edge.segment.bounds()))
  }

  if height > 0 { runs_hold_edges(outline, height - 1) }
}
