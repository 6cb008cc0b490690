// Decides whether two shapes are truly near each other.
part outline_proofs, corner_proofs

import ./nearness
import ./plane { Bounds, Distance, Point, Window, world }
import ./segments { Segment }
import ./shapes { Part, Points, Shape }

const fanout = 8

pub data Edge {
  segment: Segment,
  area: Int?,      // If the edge borders an area, that area's position among the shape's parts.
  is_first: Bool,  // Whether it begins a line or a ring.
}

// A shape's edges, with a tree of boxes over them, so that a building is only compared with the
// stretch of a long road that passes it.
pub type Outline {
  pub readonly shape: ProofOnly<Shape>,
  bounds: Bounds,
  pub readonly edges: List<Edge>,
  has_area: Bool,

  // Each box in the first level holds `fanout` edges, and in a later one as many boxes of the level
  // before. A small shape has no levels.
  levels: List<List<Bounds>>,
}
  claim @edges == edges_of(@shape, @shape.parts.size)
  claim segments_in(@edges) == nearness.shape_segments(@shape)
  claim every edge in @edges { @bounds.holds(edge.segment.bounds()) }
  claim @has_area == any part in @shape.parts { part is :area(_) }
  claim is_tree_over(@levels, @edges)
  claim (@levels.last()?.size else @edges.size) <= fanout

pub fn Outline.new(shape: Shape) -> Outline {
  claim result.shape == shape

  var edges = List<Edge>()
  for index, part in shape.parts {
    invariant edges == edges_of(shape, index)

    match part {
      :line(points) => add_edges(edit edges, points, points[0], none)
      :area(rings) => for done, ring in rings {
        invariant edges == edges_of(shape, index) + ring_edges(rings[..done], index)

        add_edges(edit edges, ring, ring[ring.size - 1], index)
      }
    }
  }

  levels = box_levels(edges)
  has_area = shape.parts.any(part => part is :area(_))
  bounds = shape.bounds()
  proof edges_match(shape, shape.parts.size)
  proof shape_is_in_box(shape, bounds)
  Outline { shape: proof_only(shape), bounds, edges, has_area, levels }
}

// Its size in memory, counted in edges.
pub fn Outline.weight(self) -> Int {
  claim result > nearness.shape_segments(@shape).size

  @edges.size + 8
}

// Joins `start` to each of the points in turn.
fn add_edges(edit edges: List<Edge>, points: Points, start: Point, area: Int?) {
  claim edges == old edges + path_edges(nearness.path_from(start, points), area)

  // A first edge of no length adds nothing, unless it's all that there is.
  skipped = Int(start == points[0] and points.size > 1)
  var from = start
  for index, to in points[skipped..] {
    invariant from == if index == 0 { start } else { points[skipped + index - 1] }

    edges.push(Edge { segment: Segment { from, to }, area, is_first: index == 0 })
    from = to
  }
}

spec fn are_groups_of(groups: [Bounds], boxes: [Bounds]) -> Bool {
  groups.size == (boxes.size + fanout - 1) / fanout
    and every at, box in boxes { groups[at / fanout].holds(box) }
}

spec fn is_tree_over(levels: [List<Bounds>], edges: [Edge]) -> Bool {
  (levels.size == 0 or are_groups_of(levels[0], edges.map(edge => edge.segment.bounds())))
    and every height in 1..levels.size { are_groups_of(levels[height], levels[height - 1]) }
}

fn box_levels(edges: [Edge]) -> List<List<Bounds>> {
  claim is_tree_over(result, edges) and (result.last()?.size else edges.size) <= fanout

  if edges.size <= fanout { return [] }

  var levels: List<List<Bounds>> = [group_boxes(edges.map(edge => edge.segment.bounds()))]
  while levels[levels.size - 1].size > fanout { levels.push(group_boxes(levels[levels.size - 1])) }
  levels
}

fn group_boxes(boxes: [Bounds]) -> List<Bounds> {
  claim are_groups_of(result, boxes)

  var groups = List<Bounds>()
  for at, box in boxes {
    invariant are_groups_of(groups, boxes[..at])

    if at % fanout == 0 {
      groups.push(box)
    } else {
      groups[at / fanout] = groups[at / fanout].union(box)
    }
  }

  groups
}

// Some edges that come together, and their box. At height 0 it's one edge, then it's one of a
// level's boxes, and above the levels it's the whole outline.
pub data EdgeRun { height: Size, at: Size, bounds: Bounds }

// Where its edges begin.
pub fn EdgeRun.first(self) -> Size { @at * Int(fanout).pow(@height) }

pub spec fn EdgeRun.has(self, edge_at: Int) -> Bool { run_above(edge_at, @height) == @at }

spec fn run_above(edge_at: Int, height: Int) -> Int {
  if height <= 0 { edge_at } else { run_above(edge_at, height - 1) / fanout }
}

pub spec fn Outline.has_run(self, run: EdgeRun) -> Bool {
  run.height <= @levels.size + 1
    and (run.height > 0 or run.at < @edges.size)
    and every at, edge in @edges {
      if run.has(at) { run.bounds.holds(edge.segment.bounds()) }
    }
}

pub fn Outline.whole(self) -> EdgeRun {
  claim @has_run(result) and result.height > 0
  claim every at in 0..@edges.size { result.has(at) }

  proof runs_hold_edges(self, @levels.size)
  EdgeRun { height: @levels.size + 1, at: 0, bounds: @bounds }
}

// The runs that a longer one is made of.
pub fn Outline.parts_of(self, run: EdgeRun) -> List<EdgeRun> {
  proved require @has_run(run), run.height > 0
  claim every part in result { @has_run(part) }
  claim every at in 0..@edges.size {
    run.has(at) == any part in result { part.has(at) }
  }

  height = run.height - 1
  proof runs_hold_edges(self, height)
  count = if height == 0 { @edges.size } else { @levels[height - 1].size }
  var parts = List<EdgeRun>()
  for at in fanout * run.at..min(fanout * (run.at + 1), count) {
    bounds = if height == 0 { @edges[at].segment.bounds() } else { @levels[height - 1][at] }
    parts.push(EdgeRun { height, at, bounds })
  }

  parts
}

// Returns the first of a level's boxes, from `start` on, that meets the window.
fn Outline.next_box(self, level: Size, start: Size, window: Window) -> Size? {
  proved require level < @levels.size
  decreases @levels.size - level
  claim if result is some(found) { start <= found < @levels[level].size }
  claim every skipped in start..(result else @levels[level].size) {
    not window.meets(@levels[level][skipped])
  }

  boxes = @levels[level]
  var at = start
  while at < boxes.size {
    invariant every skipped in start..min(at, boxes.size) { not window.meets(boxes[skipped]) }

    // The level above can pass over whole groups.
    if at % fanout == 0 and level + 1 < @levels.size {
      at = fanout * try @next_box(level + 1, at / fanout, window)
    }

    if window.meets(boxes[at]) { return at }
    at += 1
  }

  none
}

// Returns the positions of the next few edges, from `start` on, that may meet the window.
inline fn Outline.next_edges(self, start: Size, window: Window) -> (Size, Size)? {
  proved require start % fanout == 0 or start == @edges.size
  claim if result is some((first, end)) {
    start <= first < end <= @edges.size and (end % fanout == 0 or end == @edges.size)
  }

  claim every skipped in start..(result?.0 else @edges.size) {
    not window.meets(@edges[skipped].segment.bounds())
  }

  if start >= @edges.size { return none }
  if @levels.is_empty() { return (start, @edges.size) }

  first = fanout * try @next_box(0, start / fanout, window)
  (first, min(first + fanout, @edges.size))
}

// Tests, in order, the edges whose boxes meet the window, until one passes.
fn Outline.any_edge(self, window: Window, passes: fn(Edge) -> Bool) -> Bool {
  claim result == any edge in @edges { window.meets(edge.segment.bounds()) and passes(edge) }

  var next: Size = 0
  while @next_edges(next, window) is some((first, end)) {
    invariant every i in 0..next {
      not (window.meets(@edges[i].segment.bounds()) and passes(@edges[i]))
    }

    if @edges[first..end].any(edge => window.meets(edge.segment.bounds()) and passes(edge)) {
      return true
    }

    next = end
  }

  false
}

// Whether one of the areas holds the point. For a point on an edge, it may give either answer.
fn Outline.covers(self, point: Point) -> Bool {
  claim result == nearness.encloses(@shape, point)

  proof enclosed_point_is_in_box(@shape, @bounds, point)
  if not @bounds.has(point) { return false }

  proof odd_area_encloses(@shape, point)
  proof areas_are_together(@shape, @shape.parts.size)

  // An area's edges come together, so its count of crossings is complete when another's begin.
  var area: Int? = none, is_inside = false, next: Size = 0
  ray = Window { box: Bounds.around(point, Point { x: world.right, y: point.y }) }
  while @next_edges(next, ray) is some((first, end)) {
    invariant has_counted(@edges, next, point, area, is_inside)

    proof skipping_keeps_count(@edges, next, first, point, area, is_inside)
    for at in first..end {
      edge = @edges[at]
      proof edge_adds_to_count(@edges, at, point, area, is_inside)
      if not edge.segment.crosses_ray(point) or edge.area is none { continue }
      if edge.area != area and is_inside { return true }
      (area, is_inside) = (edge.area, not is_inside)
    }

    next = end
  }

  proof skipping_keeps_count(@edges, next, @edges.size, point, area, is_inside)
  prove if area is some(last) { (area_crossings(@edges, last, point) % 2 == 1) == is_inside }
  is_inside
}

fn Outline.has_edge_near(self, other: Outline, distance: Distance) -> Bool {
  claim result == nearness.are_edges_near(@shape, other.shape, distance)

  prove every ours in @edges {
    every theirs in other.edges {
      if ours.segment.comes_within(theirs.segment, distance) {
        Window { box: theirs.segment.bounds(), distance }.meets(ours.segment.bounds())
      }
    }
  } by {
    segments.box_is_near(ours.segment.bounds(), ours.segment, theirs.segment, distance)
  }

  if not @any_edge(Window { box: other.bounds, distance }, _ => true) { return false }

  other.edges.any(theirs => {
    window = Window { box: theirs.segment.bounds(), distance }
    @any_edge(window, ours => ours.segment.is_near(theirs.segment, distance))
  })
}

// Shapes whose edges keep apart can only be near if a line or ring of one is inside the other.
pub fn Outline.is_near(self, other: Outline, distance: Distance) -> Bool {
  claim result == nearness.are_near(@shape, other.shape, distance)

  proof near_edges_are_mutual(@shape, other.shape, distance)

  // Unless edges are near, the first corner of a line or ring speaks for all of its corners.
  proof starts_decide(@shape, other.shape, distance)
  proof starts_decide(other.shape, @shape, distance)
  are_edges_near = if @edges.size >= other.edges.size {
    @has_edge_near(other, distance)
  } else {
    other.has_edge_near(self, distance)
  }

  are_edges_near or @covers_part_of(other) or other.covers_part_of(self)
}

// Whether a line or ring of one shape begins inside the other, which puts them at distance 0.
pub fn Outline.is_nested_with(self, other: Outline) -> Bool {
  claim every distance: Distance {
    nearness.are_near(@shape, other.shape, distance)
      == (result or nearness.are_edges_near(@shape, other.shape, distance))
  } by {
    // Either shape may be the inner one.
    near_edges_are_mutual(@shape, other.shape, distance)
    starts_decide(@shape, other.shape, distance)
    starts_decide(other.shape, @shape, distance)
  }

  @covers_part_of(other) or other.covers_part_of(self)
}

// The same for a shape that's one line, without looking through its edges for other starts.
pub fn Outline.starts_inside(self, other: Outline) -> Bool {
  proved require @shape.parts is [:line(_)]
  claim every distance: Distance {
    nearness.are_near(@shape, other.shape, distance)
      == (result or nearness.are_edges_near(@shape, other.shape, distance))
  } by {
    near_edges_are_mutual(@shape, other.shape, distance)
    starts_decide(other.shape, @shape, distance)
  }

  other.covers(@edges[0].segment.from)
}

fn Outline.covers_part_of(self, other: Outline) -> Bool {
  claim result == encloses_start(@shape, other.edges)

  prove every edge in other.edges {
    if nearness.encloses(@shape, edge.segment.from) { @bounds.has(edge.segment.from) }
  } by {
    enclosed_point_is_in_box(@shape, @bounds, edge.segment.from)
  }

  @has_area
    and other.any_edge(
      Window { box: @bounds },
      edge => edge.is_first and @covers(edge.segment.from),
    )
}

// No near pair is lost by looking only at shapes whose boxes meet, once the road's is grown.
pub proof fn near_shapes_have_meeting_boxes(road: Shape, building: Shape, distance: Distance) {
  claim if nearness.are_near(road, building, distance) {
    road.bounds().grown(distance).meets(building.bounds())
  }

  boxes_of_near_shapes_meet(road, road.bounds(), building, building.bounds(), distance)
}
