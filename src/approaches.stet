// Where one straight piece of a road comes closest to one edge of a building.
import ./fractions { Fraction, Square }
import ./plane { Point }
import ./segments { Segment, squared_distance }

pub type Side = left | right | both

// The side of a line on which a point lies, given their cross product.
pub fn side_of(cross: i128) -> Side {
  if cross > 0 { :left } else if cross < 0 { :right } else { :both }
}

// An exact squared distance, which is `shortfall` less than the whole number `ceiling`.
pub data Gap { ceiling: Square, shortfall: Fraction = fractions.zero }

// Returns -1, 0 or 1, as this is narrower than the other, the same or wider.
pub fn Gap.compare(self, other: Gap) -> Int {
  if @ceiling != other.ceiling {
    return if @ceiling < other.ceiling { -1 } else { 1 }
  }

  other.shortfall.compare(@shortfall)
}

// The spot is `share` of the way along the piece, and `side` is where the edge's closest point to
// it lies. That means nothing if there's no gap.
pub data Approach { gap: Gap, share: Fraction, side: Side }

// Finds the piece's closest spot to the edge, or the first of them if several are as close.
pub fn between(piece: Segment, edge: Segment) -> Approach {
  claim every distance: Int {
    (result.gap.ceiling <= distance * distance) == piece.comes_within(edge, distance)
  } by {
    segments.ends_and_crossing_decide(piece, edge, distance)
  }

  if piece.separates(edge) and edge.separates(piece) {
    (before, after) = (edge.cross(piece.from).abs(), edge.cross(piece.to).abs())
    share = Fraction { top: before, bottom: before + after }
    return Approach { gap: Gap { ceiling: 0 }, share, side: :both }
  }

  // Segments that don't cross are closest at an end of one of them. If they're parallel, so is the
  // first of the closest spots.
  from_start = from_spot(piece, fractions.zero, piece.from, edge)
  from_end = from_spot(piece, fractions.one, piece.to, edge)
  better(better(from_start, from_end), better(to_point(piece, edge.from), to_point(piece, edge.to)))
}

fn better(one: Approach, other: Approach) -> Approach {
  claim result.gap.ceiling == min(one.gap.ceiling, other.gap.ceiling)

  by_gap = one.gap.compare(other.gap)
  if by_gap < 0 or (by_gap == 0 and one.share.compare(other.share) <= 0) { one } else { other }
}

pub inline fn to_point(piece: Segment, point: Point) -> Approach {
  claim every distance: Int {
    (result.gap.ceiling <= distance * distance) == piece.nearest_is_within(point, distance)
  }

  (along, squared_length) = (piece.dot(point), squared_distance(piece.from, piece.to))
  cross = piece.cross(point)
  (gap, share) = if along <= 0 {
    (Gap { ceiling: squared_distance(piece.from, point) }, fractions.zero)
  } else if along >= squared_length {
    (Gap { ceiling: squared_distance(piece.to, point) }, fractions.one)
  } else {
    (gap_across(cross, squared_length), Fraction { top: along, bottom: squared_length })
  }

  prove every distance: Int {
    (gap.ceiling <= distance * distance) == piece.nearest_is_within(point, distance)
  } by {
    segments.nearest_by_cases(piece, point, distance)
    spec limit = distance * distance
    if 0 < along < squared_length {
      ceiling_decides(gap.ceiling, cross * cross, squared_length, limit)
    }
  }

  Approach { gap, share, side: side_of(cross) }
}

// The gap between a segment's line and a point.
fn gap_across(cross: i128, squared_length: i128) -> Gap {
  require squared_length > 0
  claim every limit: Int {
    (result.ceiling <= limit) == (cross * cross <= limit * squared_length)
  }

  ceiling = cross.mul_div(cross, squared_length, :ceiling) else panic("the gap is within the world")

  // The products may wrap, but their difference is less than the squared length.
  top = ceiling *% squared_length -% cross *% cross
  Gap { ceiling, shortfall: Fraction { top, bottom: squared_length } }
}

// The spot is one of the piece's ends, which is `share` of the way along it.
fn from_spot(piece: Segment, share: Fraction, spot: Point, edge: Segment) -> Approach {
  on_edge = to_point(edge, spot)
  side = if on_edge.share == fractions.zero {
    side_of(piece.cross(edge.from))
  } else if on_edge.share == fractions.one {
    side_of(piece.cross(edge.to))
  } else {
    // The way to the edge is square to it. So an edge that has the spot on its right is on the
    // piece's left if they run the same way, and straight ahead or behind if they're at right
    // angles.
    side_of(-edge.cross(spot).sign() * (piece.dot(edge.to) - piece.dot(edge.from)))
  }

  Approach { gap: on_edge.gap, share, side }
}

proof fn ceiling_decides(ceiling: Int, top: Int, bottom: Int, limit: Int) {
  require bottom > 0, (ceiling - 1) * bottom < top <= ceiling * bottom
  claim (ceiling <= limit) == (top <= limit * bottom)
}
