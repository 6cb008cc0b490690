// Measures buildings from a road: how far away, how far along, and on which side.
import ./approaches { Side }
import ./fractions
import ./outlines { Closest, Outline }
import ./plane { Distance }
import ./segments { Segment, squared_distance }
import ./shapes { Points, Shape }

pub data Place { chainage: i128, side: Side }

// There's no place unless the road is one line with some length.
pub data Measure { distance: Distance, place: Place? }

// A road that's ready to measure from. If it has chainage, its outline's edges are its pieces, and
// `chainages` says where each begins. Otherwise that's empty.
pub type Route { outline: Outline, chainages: List<i128> }

pub fn Route.new(shape: Shape) -> Route {
  corners = corners_of(shape) else return Route { outline: Outline.new(shape), chainages: [] }
  var chainages: List<i128> = [0]
  for i in 1..corners.size - 1 {
    length = fractions.nearest_root(squared_distance(corners[i - 1], corners[i]))
    chainages.push(chainages[i - 1] + length)
  }

  Route { outline: Outline.new(Shape { parts: [:line(corners)] }), chainages }
}

// The points of a shape that's one line with some length, with none repeated in a row.
fn corners_of(shape: Shape) -> Points? {
  [:line(points)] = shape.parts else return none
  var corners: List<plane.Point> = copy points
  corners.dedup()
  if corners.size > 1 { corners } else { none }
}

// Returns none if the building is further away than the limit.
pub fn Route.measure(self, building: Outline, limit: Distance) -> Measure? {
  has_chainage = not @chainages.is_empty()
  if has_chainage {
    // A road that starts outside a building has to meet an edge of it to get in.
    if building.covers(@piece(0).from) {
      return Measure { distance: 0, place: Place { chainage: 0, side: :both } }
    }
  } else if @outline.covers_part_of(building) or building.covers_part_of(@outline) {
    return Measure { distance: 0, place: none }
  }

  closest = try @outline.closest_to(building, limit)
  distance = fractions.root_up(closest.approach.gap.ceiling)
  if not has_chainage { return Measure { distance, place: none } }
  Measure { distance, place: Place { chainage: @chainage_of(closest), side: @side_of(closest) } }
}

fn Route.piece(self, at: Size) -> Segment {
  @outline.segment_at(at) else panic("the road has that many pieces")
}

fn Route.chainage_of(self, closest: Closest) -> i128 {
  piece = @piece(closest.edge)
  @chainages[closest.edge] + closest.approach.share.of_root(squared_distance(piece.from, piece.to))
}

// A corner is always found as the end of the piece that reaches it, since that one comes first.
fn Route.side_of(self, closest: Closest) -> Side {
  if closest.approach.gap.ceiling == 0 { return :both }

  is_at_end = closest.approach.share.compare(fractions.one) == 0
  if is_at_end and @outline.segment_at(closest.edge + 1) is some(next) {
    turn = @piece(closest.edge).cross(next.to)
    if turn != 0 { return approaches.side_of(-turn) }
  }

  closest.approach.side
}
