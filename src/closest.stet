// Finds where a road's edges come closest to a building's. One shape's edges are taken down a tree
// of the other's, in runs and then one at a time. The nearer part is tried first, and what's found
// there rules out most others, however large the limit is.
//
// Each step is named `try_X_on_Y`, where X is a part of the probing shape and Y a part of the tree.
part run_search

import ./approaches { Approach, Gap }
import ./bands { Band }
import ./fractions { Square }
import ./nearness
import ./outlines { Edge, Outline, EdgeRun }
import ./plane { Bounds, Distance }
import ./segments { Segment }
import ./shapes { Shape }

const max_leaf_edges = 8

// Some edges that lie together. `first` is the least of their positions in the outline.
data Group { first: Size, bounds: Bounds, band: Band, members: Members }

type Members = edges(List<Size>) | halves(Box<Group>, Box<Group>)

spec fn Members.has(self, at: Int) -> Bool {
  match self {
    :edges(positions) => any position in positions { position == at }
    :halves(low, high) => low.members.has(at) or high.members.has(at)
  }
}

// Whether each group's box and band hold all of its edges.
spec fn Members.are_sound(self, edges: [Edge]) -> Bool {
  match self {
    :edges(positions) => every at in positions { at < edges.size }
    :halves(low, high) => low.holds_members(edges)
      and high.holds_members(edges)
      and low.members.are_sound(edges)
      and high.members.are_sound(edges)
  }
}

spec fn Group.holds_members(self, edges: [Edge]) -> Bool {
  every at, edge in edges {
    if @members.has(at) {
      @bounds.holds(edge.segment.bounds()) and @band.holds(Band { spine: edge.segment })
    }
  }
}

// An outline's own tree is enough to tell what's near, but not what's nearest. From far off,
// hundreds of a slanting road's boxes are closer than the road is, and a road may pass one place
// many times.
pub type Tree { pub readonly outline: Outline, root: Members? = none }
  claim if @root is some(root) {
    root.are_sound(@outline.edges) and every at in 0..@outline.edges.size { root.has(at) }
  }

// Grouping a shape's edges takes far longer than a search, and only one of two shapes needs it. So
// a tree has no root until it's first searched.
pub fn Tree.new(shape: Shape) -> Tree {
  claim result.outline.shape == shape

  Tree { outline: Outline.new(shape) }
}

fn members_of(edges: [Edge], take positions: List<Size>) -> Members {
  proved require every at in positions { at < edges.size }
  claim result.are_sound(edges)
  claim every at in old positions { result.has(at) }

  if positions.size <= max_leaf_edges { return :edges(positions) }

  sort_by_place(edges, edit positions)
  half = positions.size / 2
  low = group_of(edges, members_of(edges, copy positions[..half]))
  high = group_of(edges, members_of(edges, copy positions[half..]))
  :halves(Box.of(low), Box.of(high))
}

// Sorts edges by their middles, on the axis where those are more spread out.
fn sort_by_place(edges: [Edge], edit positions: [Size]) {
  claim is_permutation(positions, old positions)

  start = edges[positions[0]].segment.middle()
  var spread = Bounds.around(start, start)
  for at in positions {
    middle = edges[at].segment.middle()
    spread = spread.union(Bounds.around(middle, middle))
  }

  is_wide = spread.right - spread.left >= spread.top - spread.bottom
  positions.sort_by_int(at => {
    middle = edges[at].segment.middle()
    if is_wide { middle.x } else { middle.y }
  })
}

fn group_of(edges: [Edge], take members: Members) -> Group {
  proved require members.are_sound(edges)
  claim result.members == old members and result.holds_members(edges)

  (first, bounds, band) = match members {
    :edges(positions) => extent_of(edges, positions)
    :halves(low, high) => {
      (
        min(low.first, high.first),
        low.bounds.union(high.bounds),
        bands.around([low.band, high.band]),
      )
    }
  }

  Group { first, bounds, band, members }
}

fn extent_of(edges: [Edge], positions: [Size]) -> (Size, Bounds, Band) {
  claim every at in positions {
    result.1.holds(edges[at].segment.bounds()) and result.2.holds(Band { spine: edges[at].segment })
  }

  var first = positions[0], bounds = edges[first].segment.bounds()
  for at in positions {
    (first, bounds) = (min(first, at), bounds.union(edges[at].segment.bounds()))
  }

  (first, bounds, bands.around(positions.map(at => Band { spine: edges[at].segment })))
}

// `edge` is a position among the road's edges. The approach's side is that of all the building's
// closest points to the spot.
pub data Closest { edge: Size, approach: Approach }

pub type Role = road | building

// Finds the road's closest spot to the building's edges, or the first if several are as close.
// Returns none if that's further than the limit. Which shape is searched only affects the speed.
pub fn find(edit road: Tree, edit building: Tree, searched: Role, limit: Distance) -> Closest? {
  claim road.outline == old road.outline and building.outline == old building.outline
  claim if result is some(found) { found.approach.gap.ceiling <= limit * limit }
  claim every distance in 0..=limit {
    is_within(result, distance)
      == nearness.are_edges_near(road.outline.shape, building.outline.shape, distance)
  } by {
    outlines.near_edges_are_mutual(road.outline.shape, building.outline.shape, distance)
  }

  match searched {
    :road => road.search_as(:road, building.outline, limit)
    :building => building.search_as(:building, road.outline, limit)
  }
}

fn Tree.search_as(edit self, role: Role, probing: Outline, limit: Distance) -> Closest? {
  claim @outline == old @outline
  claim if result is some(found) { found.approach.gap.ceiling <= limit * limit }
  claim every distance in 0..=limit {
    is_within(result, distance) == nearness.are_edges_near(@outline.shape, probing.shape, distance)
  }

  if @root is none {
    @root = members_of(@outline.edges, List.filled_by(@outline.edges.size, at => at))
  }

  root = @root else panic("it was just made")
  roles = Roles { searched: @outline.edges, searched_role: role, probing }
  var search = Search { squared_limit: i128(limit) * limit }
  spec fresh = search
  match root {
    :edges(positions) => for at in 0..probing.edges.size {
      invariant search.has_added(fresh, distance => any done in probing.edges[..at] {
        root.come_within(roles.searched, done.segment, distance)
      })

      search.try_edge_on_leaf(roles, positions, roles.probe(at))
    }
    :halves(low, high) => if probing.edges.size == 1 {
      search.try_edge_on_members(roles, root, roles.probe(0))
    } else {
      search.try_run_on_halves(roles, low, high, probing.whole())
    }
  }

  search.best
}

pub spec fn is_within(found: Closest?, distance: Int) -> Bool {
  found is some(best) and best.approach.gap.ceiling <= distance * distance
}

spec fn Members.come_within(self, edges: [Edge], other: Segment, distance: Int) -> Bool {
  any at, edge in edges { @has(at) and edge.segment.comes_within(other, distance) }
}

// The edges of the shape whose tree is searched, and the shape that's taken down it.
data Roles { searched: [Edge], searched_role: Role, probing: read Outline }

// Given a position among each shape's edges, returns the road's.
fn Roles.road_edge(self, searched_at: Size, probing_at: Size) -> Size {
  match @searched_role {
    :road => searched_at
    :building => probing_at
  }
}

// Given an edge of each shape, finds where the road's comes closest to the building's.
fn Roles.approach(self, searched: Segment, probing: Segment) -> Approach {
  match @searched_role {
    :road => approaches.between(searched, probing)
    :building => approaches.between(probing, searched)
  }
}

// An edge of the probing shape, and its position.
data Probe { at: Size, segment: Segment }

fn Roles.probe(self, at: Size) -> Probe { Probe { at, segment: @probing.edges[at].segment } }

type Search { squared_limit: Square, best: Closest? = none }
  claim if @best is some(best) { best.approach.gap.ceiling <= @squared_limit }

// Whether the search has kept all that it had found, and added just what it has tried since.
// `is_near` says whether any of that comes within a distance.
spec fn Search.has_added(self, before: Search, is_near: fn(Distance) -> Bool) -> Bool {
  @squared_limit == before.squared_limit and every distance: Distance {
    if distance * distance <= @squared_limit {
      is_within(@best, distance) == (is_within(before.best, distance) or is_near(distance))
    }
  }
}

spec fn Group.is_beyond(self, gap: Gap, edges: [Edge], probe: Probe) -> Bool {
  every distance: Distance {
    if @members.come_within(edges, probe.segment, distance) { gap.ceiling <= distance * distance }
  }
}

// Tries each edge of a leaf, or else each half, the nearer first.
fn Search.try_edge_on_members(edit self, roles: Roles, members: Members, probe: Probe) {
  proved require members.are_sound(roles.searched)
  claim @has_added(
    old self,
    distance => members.come_within(roles.searched, probe.segment, distance),
  )

  match members {
    :edges(positions) => @try_edge_on_leaf(roles, positions, probe)
    :halves(low, high) => {
      (to_low, to_high) =
        (@least_gap_to_edge(roles, low, probe), @least_gap_to_edge(roles, high, probe))

      // Neither half has an edge that's closer than its gap.
      proof gap_is_least(low, to_low, roles.searched, probe)
      proof gap_is_least(high, to_high, roles.searched, probe)
      if (to_low.ceiling, low.first) < (to_high.ceiling, high.first) {
        @try_edge_on_group(roles, low, to_low, probe)
        @try_edge_on_group(roles, high, to_high, probe)
      } else {
        @try_edge_on_group(roles, high, to_high, probe)
        @try_edge_on_group(roles, low, to_low, probe)
      }
    }
  }
}

inline fn Search.try_edge_on_leaf(edit self, roles: Roles, positions: [Size], probe: Probe) {
  proved require every at in positions { at < roles.searched.size }
  claim @has_added(old self, distance => any at in positions {
    roles.searched[at].segment.comes_within(probe.segment, distance)
  })

  for at in positions {
    @try_edge_on_edge(roles, roles.searched[at].segment, at, probe)
  }
}

// Goes on to the group's members, unless its gap rules them out.
fn Search.try_edge_on_group(edit self, roles: Roles, group: Group, gap: Gap, probe: Probe) {
  proved require group.members.are_sound(roles.searched),
    group.is_beyond(gap, roles.searched, probe)
  claim @has_added(
    old self,
    distance => group.members.come_within(roles.searched, probe.segment, distance),
  )

  if not @rules_out(gap, roles.road_edge(group.first, probe.at)) {
    @try_edge_on_members(roles, group.members, probe)
  }
}

spec fn Group.allows(self, gap: Gap, probe: Probe) -> Bool {
  gap.ceiling == @bounds.squared_gap(probe.segment.bounds()) or every distance: Int {
    if @band.comes_within(probe.segment, distance) { gap.ceiling <= distance * distance }
  }
}

proof fn gap_is_least(group: Group, gap: Gap, edges: [Edge], probe: Probe) {
  require group.holds_members(edges), group.allows(gap, probe)
  claim group.is_beyond(gap, edges, probe)

  prove every distance: Distance {
    every at, edge in edges {
      if group.members.has(at) and edge.segment.comes_within(probe.segment, distance) {
        gap.ceiling <= distance * distance
      }
    }
  } by {
    segments.box_is_near(group.bounds, edge.segment, probe.segment, distance)
  }
}

// None of the group's edges is closer to the probe than this.
fn Search.least_gap_to_edge(self, roles: Roles, group: Group, probe: Probe) -> Gap {
  claim group.allows(result, probe)

  to_box = Gap { ceiling: group.bounds.squared_gap(probe.segment.bounds()) }

  // A band takes longer to measure than a box, so it's only used if it's much thinner.
  is_thinner = 2 * group.band.radius < group.bounds.shorter_side()
  if not is_thinner or @rules_out(to_box, roles.road_edge(group.first, probe.at)) { return to_box }

  to_band = group.band.least_gap_to_segment(probe.segment)
  if to_band.compare(to_box) > 0 { to_band } else { to_box }
}

// Whether edges that are at least this far apart can't matter, if the road's are from `first` on.
fn Search.rules_out(self, gap: Gap, first: Size) -> Bool {
  claim if result {
    gap.ceiling > @squared_limit
      or (@best is some(found) and found.approach.gap.ceiling <= gap.ceiling)
  }

  best = @best else return gap.ceiling > @squared_limit

  // A later edge of the road loses a tie. The same one may have an earlier spot, or the other side.
  by_gap = gap.compare(best.approach.gap)
  by_gap > 0 or (by_gap == 0 and first > best.edge)
}

inline fn Search.try_edge_on_edge(
  edit self,
  roles: Roles,
  segment: Segment,
  at: Size,
  probe: Probe,
) {
  claim @has_added(old self, distance => segment.comes_within(probe.segment, distance))

  box_gap = Gap { ceiling: segment.bounds().squared_gap(probe.segment.bounds()) }
  prove every distance: Distance {
    is_near = segment.comes_within(probe.segment, distance)
    is_near == probe.segment.comes_within(segment, distance)
      and if is_near { box_gap.ceiling <= distance * distance }
  } by {
    segments.box_is_near(segment.bounds(), segment, probe.segment, distance)
    segments.nearness_is_mutual(segment, probe.segment, distance)
  }

  edge = roles.road_edge(at, probe.at)
  if @rules_out(box_gap, edge) { return }

  found = Closest { edge, approach: roles.approach(segment, probe.segment) }
  if found.approach.gap.ceiling > @squared_limit { return }
  @best = if @best is some(best) { best.merged(found) } else { found }
}

// Keeps the closer spot, or else the earlier one.
fn Closest.merged(self, other: Closest) -> Closest {
  claim result.approach.gap.ceiling == min(@approach.gap.ceiling, other.approach.gap.ceiling)

  by_gap = @approach.gap.compare(other.approach.gap)
  if by_gap != 0 {
    return if by_gap < 0 { self } else { other }
  }

  if @edge != other.edge {
    return if @edge < other.edge { self } else { other }
  }

  by_share = @approach.share.compare(other.approach.share)
  if by_share != 0 {
    return if by_share < 0 { self } else { other }
  }

  if @approach.side == other.approach.side { return self }
  Closest { ..self, approach: Approach { ..@approach, side: :both } }
}
