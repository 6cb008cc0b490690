// Finds where a road's edges come closest to a building's. Each edge of the smaller shape is taken
// down a tree of the larger's. The nearer half is tried first, and what's found there rules out
// most others, however large the limit is.
import ./approaches { Approach, Gap }
import ./bands { Band }
import ./fractions { Square }
import ./outlines { Edge, Outline }
import ./plane { Bounds, Distance }
import ./segments { Segment }
import ./shapes { Shape }

const max_leaf_edges = 8

// Some edges that lie together. `first` is the least of their positions in the outline.
data Group { first: Size, bounds: Bounds, band: Band, members: Members }

type Members = edges(List<Size>) | halves(Box<Group>, Box<Group>)

// An outline's own tree is enough to tell what's near, but not what's nearest. From far off,
// hundreds of a slanting road's boxes are closer than the road is, and a road may pass one place
// many times.
pub type Tree { pub readonly outline: Outline, root: Members }

pub fn Tree.new(shape: Shape) -> Tree {
  outline = Outline.new(shape)
  root = members_of(outline.edges, List.filled_by(outline.edges.size, at => at))
  Tree { outline, root }
}

fn members_of(edges: [Edge], take positions: List<Size>) -> Members {
  if positions.size <= max_leaf_edges { return :edges(positions) }

  sort_by_place(edges, edit positions)
  half = positions.size / 2
  low = group_of(edges, members_of(edges, copy positions[..half]))
  high = group_of(edges, members_of(edges, copy positions[half..]))
  :halves(Box.of(low), Box.of(high))
}

// Sorts edges by their middles, on the axis where those are more spread out.
fn sort_by_place(edges: [Edge], edit positions: [Size]) {
  start = edges[positions[0]].segment.middle()
  var spread = Bounds.around(start, start)
  for at in positions {
    middle = edges[at].segment.middle()
    spread = spread.union(Bounds.around(middle, middle))
  }

  is_wide = spread.right - spread.left >= spread.top - spread.bottom
  positions.sort_by_int(at => {
    middle = edges[at].segment.middle()
    if is_wide { middle.x } else { middle.y }
  })
}

fn group_of(edges: [Edge], take members: Members) -> Group {
  (first, bounds, band) = match members {
    :edges(positions) => extent_of(edges, positions)
    :halves(low, high) => {
      (
        min(low.first, high.first),
        low.bounds.union(high.bounds),
        bands.around([low.band, high.band]),
      )
    }
  }

  Group { first, bounds, band, members }
}

fn extent_of(edges: [Edge], positions: [Size]) -> (Size, Bounds, Band) {
  var first = positions[0], bounds = edges[first].segment.bounds()
  for at in positions {
    (first, bounds) = (min(first, at), bounds.union(edges[at].segment.bounds()))
  }

  (first, bounds, bands.around(positions.map(at => Band { spine: edges[at].segment })))
}

// `edge` is a position among the road's edges. The approach's side is that of all the building's
// closest points to the spot.
pub data Closest { edge: Size, approach: Approach }

// Finds the road's closest spot to the building's edges, or the first if several are as close.
// Returns none if that's further than the limit.
pub fn find(road: Tree, building: Tree, limit: Distance) -> Closest? {
  var search = Search { squared_limit: i128(limit) * limit }
  is_road_larger = road.outline.edges.size >= building.outline.edges.size
  larger = if is_road_larger { road } else { building }
  smaller = if is_road_larger { building } else { road }
  for at, edge in smaller.outline.edges {
    probe = Probe { segment: edge.segment, road_edge: if is_road_larger { none } else { at } }
    search.visit(larger.outline.edges, larger.root, probe)
  }

  search.best
}

// An edge of the smaller shape, with its position if that's the road.
data Probe { segment: Segment, road_edge: Size? }

type Search { squared_limit: Square, best: Closest? = none }

fn Search.visit(edit self, edges: [Edge], members: Members, probe: Probe) {
  match members {
    :edges(positions) => for at in positions { @try_edge(edges[at].segment, at, probe) }
    :halves(low, high) => {
      (to_low, to_high) = (@least_gap(low, probe), @least_gap(high, probe))
      if (to_low.ceiling, low.first) < (to_high.ceiling, high.first) {
        @enter(edges, low, to_low, probe)
        @enter(edges, high, to_high, probe)
      } else {
        @enter(edges, high, to_high, probe)
        @enter(edges, low, to_low, probe)
      }
    }
  }
}

fn Search.enter(edit self, edges: [Edge], group: Group, gap: Gap, probe: Probe) {
  if not @rules_out(gap, group.first, probe) { @visit(edges, group.members, probe) }
}

// None of the group's edges is closer to the probe than this.
fn Search.least_gap(self, group: Group, probe: Probe) -> Gap {
  to_box = Gap { ceiling: group.bounds.squared_gap(probe.segment.bounds()) }

  // A band takes longer to measure than a box, so it's only used if it's much thinner.
  is_thinner = 2 * group.band.radius < group.bounds.shorter_side()
  if not is_thinner or @rules_out(to_box, group.first, probe) { return to_box }

  to_band = group.band.least_gap(probe.segment)
  if to_band.compare(to_box) > 0 { to_band } else { to_box }
}

// Whether edges that are at least this far from the probe, from position `first` on, can't matter.
fn Search.rules_out(self, gap: Gap, first: Size, probe: Probe) -> Bool {
  best = @best else return gap.ceiling > @squared_limit

  // A later edge of the road loses a tie. The same one may have an earlier spot, or the other side.
  by_gap = gap.compare(best.approach.gap)
  by_gap > 0 or (by_gap == 0 and (probe.road_edge else first) > best.edge)
}

fn Search.try_edge(edit self, segment: Segment, at: Size, probe: Probe) {
  box_gap = Gap { ceiling: segment.bounds().squared_gap(probe.segment.bounds()) }
  if @rules_out(box_gap, at, probe) { return }

  found = match probe.road_edge {
    some(edge) => Closest { edge, approach: approaches.between(probe.segment, segment) }
    none => Closest { edge: at, approach: approaches.between(segment, probe.segment) }
  }

  if found.approach.gap.ceiling > @squared_limit { return }
  @best = if @best is some(best) { best.merged(found) } else { found }
}

// Keeps the closer spot, or else the earlier one.
fn Closest.merged(self, other: Closest) -> Closest {
  by_gap = @approach.gap.compare(other.approach.gap)
  if by_gap != 0 {
    return if by_gap < 0 { self } else { other }
  }

  if @edge != other.edge {
    return if @edge < other.edge { self } else { other }
  }

  by_share = @approach.share.compare(other.approach.share)
  if by_share != 0 {
    return if by_share < 0 { self } else { other }
  }

  if @approach.side == other.approach.side { return self }
  Closest { ..self, approach: Approach { ..@approach, side: :both } }
}
