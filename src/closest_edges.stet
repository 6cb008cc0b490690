// Finds where two outlines' edges come closest, by going down both of their trees. The nearest
// boxes are tried first, and what's found there rules out most others, however large the limit is.
part of outlines

// `edge` is a position among the first outline's edges. The approach's side is that of all the
// other outline's closest points to the spot.
pub data Closest { edge: Size, approach: Approach }

// Finds this outline's closest spot to the other's edges, or the first if several are as close.
// Returns none if that's further than the limit.
pub fn Outline.closest_to(self, other: Outline, limit: Distance) -> Closest? {
  var search = Search { squared_limit: i128(limit) * limit }
  search.visit(self, @root(), other, other.root())
  search.best
}

// At height 0 a node is one edge. The levels come next, and then a root that has the whole outline.
data Node { height: Size, index: Size, bounds: Bounds }

fn Node.first_edge(self) -> Int { @index * fanout.pow(@height) }

fn Outline.root(self) -> Node { Node { height: @levels.size + 1, index: 0, bounds: @bounds } }

fn Outline.node(self, height: Size, index: Size) -> Node {
  bounds = if height == 0 { @edges[index].segment.bounds() } else { @levels[height - 1][index] }
  Node { height, index, bounds }
}

// Passes on each of a node's children once, beginning with the one that's nearest to the target.
fn Outline.each_child(self, parent: Node, target: Bounds, visit: fn(Node)) {
  height = parent.height - 1
  count = if height == 0 { @edges.size } else { @levels[height - 1].size }
  (first, end) = (fanout * parent.index, min(fanout * (parent.index + 1), count))
  var nearest = first, least = i128.max_value()
  for index in first..end {
    gap = @node(height, index).bounds.squared_gap(target)
    if gap < least { (nearest, least) = (index, gap) }
  }

  visit(@node(height, nearest))
  for index in first..end {
    if index != nearest { visit(@node(height, index)) }
  }
}

type Search { squared_limit: Square, best: Closest? = none }

fn Search.visit(edit self, one: Outline, ours: Node, other: Outline, theirs: Node) {
  if @rules_out(ours, theirs) { return }

  if ours.height == 0 and theirs.height == 0 {
    found = approaches.between(one.edges[ours.index].segment, other.edges[theirs.index].segment)
    @consider(Closest { edge: ours.index, approach: found })
  } else if is_opened_first(ours, theirs) {
    one.each_child(ours, theirs.bounds, child => @visit(one, child, other, theirs))
  } else {
    other.each_child(theirs, ours.bounds, child => @visit(one, ours, other, child))
  }
}

// Opening the larger box narrows the search most.
fn is_opened_first(one: Node, other: Node) -> Bool {
  other.height == 0 or (one.height > 0 and one.bounds.longer_side() >= other.bounds.longer_side())
}

fn Search.rules_out(self, ours: Node, theirs: Node) -> Bool {
  gap = ours.bounds.squared_gap(theirs.bounds)
  best = @best else return gap > @squared_limit

  // A later edge loses a tie. The same edge may still have an earlier spot, or the other side.
  ceiling = best.approach.gap.ceiling
  gap > ceiling or (gap == ceiling and ours.first_edge() > best.edge)
}

fn Search.consider(edit self, found: Closest) {
  if found.approach.gap.ceiling > @squared_limit { return }

  @best = if @best is some(best) { best.merged(found) } else { found }
}

// Keeps the closer spot, or else the earlier one.
fn Closest.merged(self, other: Closest) -> Closest {
  by_gap = @approach.gap.compare(other.approach.gap)
  if by_gap != 0 {
    return if by_gap < 0 { self } else { other }
  }

  if @edge != other.edge {
    return if @edge < other.edge { self } else { other }
  }

  by_share = @approach.share.compare(other.approach.share)
  if by_share != 0 {
    return if by_share < 0 { self } else { other }
  }

  if @approach.side == other.approach.side { return self }
  Closest { ..self, approach: Approach { ..@approach, side: :both } }
}
