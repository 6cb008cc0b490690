// Measures buildings from a road: how far away, how far along, and on which side.
import ./approaches { Side }
import ./closest { Closest, Role, Tree }
import ./fractions
import ./nearness
import ./plane { Distance, Point }
import ./segments { Segment, squared_distance }
import ./shapes { Points, Shape }

pub data Place { chainage: i128, side: Side }

// There's no place unless the road is one line with some length.
pub data Measure { distance: Distance, place: Place? }

// A road that's ready to measure from. If it has chainage, its edges are its pieces, and
// `chainages` says where each begins. Otherwise that's empty.
pub type Route { tree: Tree, chainages: List<i128> }
  claim @chainages.is_empty() or @tree.outline.shape.parts is [:line(_)]

pub fn Route.new(shape: Shape) -> Route {
  corners = corners_of(shape) else return Route { tree: Tree.new(shape), chainages: [] }
  var chainages: List<i128> = [0]
  for i in 1..corners.size - 1 {
    length = fractions.nearest_root(squared_distance(corners[i - 1], corners[i]))
    chainages.push(chainages[i - 1] + length)
  }

  Route { tree: Tree.new(Shape { parts: [:line(corners)] }), chainages }
}

// The points of a shape that's one line with some length, with none repeated in a row.
fn corners_of(shape: Shape) -> Points? {
  [:line(points)] = shape.parts else return none
  var corners: List<Point> = copy points
  corners.dedup()
  if corners.size > 1 { corners } else { none }
}

// Returns none if the building is further away than the limit. The shape that's searched keeps
// its grouped edges for the next call.
pub fn Route.measure(edit self, edit building: Tree, searched: Role, limit: Distance) -> Measure? {
  claim @tree.outline == old @tree.outline and @chainages == old @chainages
  claim building.outline == old building.outline

  // For any distance up to the limit, it's at most that far just if a join within that has the
  // pair.
  claim every distance in 0..=limit {
    (result is some(measured) and measured.distance <= distance)
      == nearness.are_near(@tree.outline.shape, building.outline.shape, distance)
  }

  // Either all of a road's buildings have a place or none has, and one that it touches is on both
  // sides.
  claim if result is some(measured) {
    measured.distance <= limit
      and (measured.place is none) == @chainages.is_empty()
      and if measured.distance == 0 and measured.place is some(place) { place.side is :both }
  }

  has_chainage = not @chainages.is_empty()
  if has_chainage {
    // A road that starts outside a building has to meet an edge of it to get in.
    if @tree.outline.starts_inside(building.outline) {
      return Measure { distance: 0, place: Place { chainage: 0, side: :both } }
    }
  } else if @tree.outline.is_nested_with(building.outline) {
    return Measure { distance: 0, place: none }
  }

  found = try closest.find(edit @tree, edit building, searched, limit)
  distance = fractions.root_up(found.approach.gap.ceiling)
  if not has_chainage { return Measure { distance, place: none } }
  Measure { distance, place: Place { chainage: @chainage_of(found), side: @side_of(found) } }
}

fn Route.piece(self, at: Size) -> Segment { @tree.outline.edges[at].segment }

fn Route.chainage_of(self, found: Closest) -> i128 {
  piece = @piece(found.edge)
  @chainages[found.edge] + found.approach.share.of_root(squared_distance(piece.from, piece.to))
}

// A corner is always found as the end of the piece that reaches it, since that one comes first.
fn Route.side_of(self, found: Closest) -> Side {
  if found.approach.gap.ceiling == 0 { return :both }

  is_at_end = found.approach.share.compare(fractions.one) == 0
  if is_at_end and @tree.outline.edges.get(found.edge + 1) is some(next) {
    turn = @piece(found.edge).cross(next.segment.to)
    if turn != 0 { return approaches.side_of(-turn) }
  }

  found.approach.side
}
