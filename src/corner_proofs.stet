// Why it's enough to test the first corner of each line and ring: a step along an edge that keeps
// off a shape's edges never leads into that shape or out of it.
part of outlines

spec fn changes_side(border: [Segment], step: Segment) -> Bool {
  nearness.crossings(border, step.from) % 2 != nearness.crossings(border, step.to) % 2
}

spec fn keeps_off(border: [Segment], step: Segment, distance: Int) -> Bool {
  every edge in border { not edge.comes_within(step, distance) }
}

proof fn path_changes_side(path: [Point], step: Segment, distance: Distance, done: Int) {
  require 0 <= done < path.size, keeps_off(nearness.path_segments(path), step, distance)
  claim changes_side(nearness.path_segments(path)[..done], step)
    == (step.shades(path[0]) != step.shades(path[done]))

  if done > 0 {
    path_changes_side(path, step, distance, done - 1)
    segments.step_changes_crossing(nearness.path_segments(path)[done - 1], step, distance)
  }
}

proof fn rings_keep_side(rings: [Points], step: Segment, distance: Distance) {
  require keeps_off(nearness.rings_segments(rings), step, distance)
  claim not changes_side(nearness.rings_segments(rings), step)

  if rings.last() is some(last) {
    path = nearness.ring_path(last)
    rings_keep_side(rings[..rings.size - 1], step, distance)
    path_changes_side(path, step, distance, path.size - 1)
  }
}

proof fn step_keeps_side(shape: Shape, step: Segment, distance: Distance) {
  require keeps_off(nearness.shape_segments(shape), step, distance)
  claim nearness.encloses(shape, step.from) == nearness.encloses(shape, step.to)

  prove every part in shape.parts {
    if part is :area(_) { not changes_side(nearness.part_segments(part), step) }
  } by {
    prove keeps_off(nearness.part_segments(part), step, distance)
    if part is :area(rings) { rings_keep_side(rings, step, distance) }
  }
}

spec fn encloses_start(shape: Shape, edges: [Edge]) -> Bool {
  any edge in edges {
    edge.is_first and nearness.encloses(shape, edge.segment.from)
  }
}

spec fn are_steps_even(shape: Shape, steps: [Segment]) -> Bool {
  every step in steps {
    nearness.encloses(shape, step.from) == nearness.encloses(shape, step.to)
  }
}

proof fn path_start_decides(shape: Shape, path: [Point], area: Int?) {
  require path.size > 0, are_steps_even(shape, nearness.path_segments(path))
  claim encloses_start(shape, path_edges(path, area)) == nearness.encloses(shape, path[0])
  claim every corner in path {
    nearness.encloses(shape, corner) == nearness.encloses(shape, path[0])
  }

  prove path_edges(path, area)[0].is_first
  prove every at in 1..path.size {
    nearness.path_segments(path)[at - 1].to == path[at]
      and nearness.encloses(shape, path[at - 1]) == nearness.encloses(shape, path[at])
  }

  prove every at in 0..path.size {
    nearness.encloses(shape, path[at]) == nearness.encloses(shape, path[0])
  }
}

proof fn ring_starts_decide(shape: Shape, rings: [Points], area: Int?) {
  require are_steps_even(shape, nearness.rings_segments(rings))
  claim encloses_start(shape, ring_edges(rings, area)) == any ring in rings {
    any corner in ring { nearness.encloses(shape, corner) }
  }

  if rings.last() is some(last) {
    ring_starts_decide(shape, rings[..rings.size - 1], area)
    path_start_decides(shape, nearness.ring_path(last), area)
  }
}

spec fn encloses_part_corner(shape: Shape, part: Part) -> Bool {
  any corner: Point { part.has_corner(corner) and nearness.encloses(shape, corner) }
}

proof fn part_starts_decide(shape: Shape, part: Part, index: Size) {
  require are_steps_even(shape, nearness.part_segments(part))
  claim encloses_start(shape, part_edges(part, index)) == encloses_part_corner(shape, part)

  match part {
    :line(points) => path_start_decides(shape, points, none)
    :area(rings) => ring_starts_decide(shape, rings, index)
  }
}

proof fn first_starts_decide(shape: Shape, other: Shape, count: Int) {
  require 0 <= count <= other.parts.size
  require every part in other.parts { are_steps_even(shape, nearness.part_segments(part)) }
  claim encloses_start(shape, edges_of(other, count))
    == any at in 0..count { encloses_part_corner(shape, other.parts[at]) }

  if count > 0 {
    first_starts_decide(shape, other, count - 1)
    part_starts_decide(shape, other.parts[count - 1], count - 1)
  }
}

proof fn starts_decide(shape: Shape, other: Shape, distance: Distance) {
  claim if not nearness.are_edges_near(shape, other, distance) {
    encloses_start(shape, edges_of(other, other.parts.size))
      == nearness.encloses_corner(shape, other)
  }

  if not nearness.are_edges_near(shape, other, distance) {
    prove every step in nearness.shape_segments(other) {
      nearness.encloses(shape, step.from) == nearness.encloses(shape, step.to)
    } by {
      step_keeps_side(shape, step, distance)
    }

    first_starts_decide(shape, other, other.parts.size)
  }
}

pub proof fn near_edges_are_mutual(one: Shape, other: Shape, distance: Distance) {
  claim nearness.are_edges_near(one, other, distance)
    == nearness.are_edges_near(other, one, distance)

  prove every ours in nearness.shape_segments(one) {
    every theirs in nearness.shape_segments(other) {
      ours.comes_within(theirs, distance) == theirs.comes_within(ours, distance)
    }
  } by {
    segments.nearness_is_mutual(ours, theirs, distance)
  }
}
