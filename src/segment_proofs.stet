// Why `is_near_point` is right. In these lemmas, u runs along the segment, and w runs from its
// start to the point.
part of segments

// The three cases: the nearest spot is the start, the end, or the foot of the perpendicular.
spec fn is_within(ux: Int, uy: Int, wx: Int, wy: Int, limit: Int) -> Bool {
  (along, length) = (ux * wx + uy * wy, ux * ux + uy * uy)
  if along <= 0 { return wx * wx + wy * wy <= limit }
  if along >= length {
    return (wx - ux) * (wx - ux) + (wy - uy) * (wy - uy) <= limit
  }

  (ux * wy - uy * wx) * (ux * wy - uy * wx) <= limit * length
}

spec fn Segment.nearest_is_within(self, point: Point, distance: Int) -> Bool {
  is_within(
    @to.x - @from.x,
    @to.y - @from.y,
    point.x - @from.x,
    point.y - @from.y,
    distance * distance,
  )
}

spec fn gap(ux: Int, uy: Int, wx: Int, wy: Int, share: Int, whole: Int) -> Int {
  (whole * wx - share * ux) * (whole * wx - share * ux)
    + (whole * wy - share * uy) * (whole * wy - share * uy)
}

proof fn scaling_keeps_order(a: Int, b: Int, factor: Int) {
  require factor > 0
  claim (a * factor <= b * factor) == (a <= b)
}

proof fn product_of_nonnegatives(a: Int, b: Int) {
  require a >= 0, b >= 0
  claim a * b >= 0
}

proof fn square_is_nonnegative(a: Int) { claim a * a >= 0 }

proof fn gap_is_least_at_nearest(
  ux: Int,
  uy: Int,
  wx: Int,
  wy: Int,
  share: Int,
  whole: Int,
  limit: Int,
) {
  require 0 <= share <= whole, whole > 0, gap(ux, uy, wx, wy, share, whole) <= limit * whole * whole
  claim is_within(ux, uy, wx, wy, limit)

  (along, length, cross) = (ux * wx + uy * wy, ux * ux + uy * uy, ux * wy - uy * wx)
  squared = gap(ux, uy, wx, wy, share, whole)
  square_is_nonnegative(ux)
  square_is_nonnegative(uy)
  if along <= 0 {
    to_start = wx * wx + wy * wy
    prove squared == to_start * (whole * whole) + share * (share * length - 2 * whole * along)
    product_of_nonnegatives(share, length)
    product_of_nonnegatives(whole, -along)
    product_of_nonnegatives(share, share * length - 2 * whole * along)
    scaling_keeps_order(to_start, limit, whole * whole)
  } else if along >= length {
    to_end = (wx - ux) * (wx - ux) + (wy - uy) * (wy - uy)
    rest = (whole - share) * length + 2 * whole * (along - length)
    prove squared == to_end * (whole * whole) + (whole - share) * rest
    product_of_nonnegatives(whole - share, length)
    product_of_nonnegatives(whole, along - length)
    product_of_nonnegatives(whole - share, rest)
    scaling_keeps_order(to_end, limit, whole * whole)
  } else {
    miss = share * length - whole * along
    prove squared * length == cross * cross * (whole * whole) + miss * miss
    square_is_nonnegative(miss)
    scaling_keeps_order(squared, limit * whole * whole, length)
    scaling_keeps_order(cross * cross, limit * length, whole * whole)
  }
}

proof fn no_spot_is_nearer(segment: Segment, spot: Spot, point: Point, distance: Int) {
  claim if segment.reaches_at(spot, point, distance) { segment.nearest_is_within(point, distance) }

  (from, to) = (segment.from, segment.to)
  if segment.reaches_at(spot, point, distance) {
    gap_is_least_at_nearest(
      to.x - from.x,
      to.y - from.y,
      point.x - from.x,
      point.y - from.y,
      spot.share,
      spot.whole,
      distance * distance,
    )
  }
}

proof fn gap_at_foot(ux: Int, uy: Int, wx: Int, wy: Int, limit: Int) {
  require 0 < ux * wx + uy * wy < ux * ux + uy * uy, is_within(ux, uy, wx, wy, limit)
  claim gap(ux, uy, wx, wy, ux * wx + uy * wy, ux * ux + uy * uy)
    <= limit * (ux * ux + uy * uy) * (ux * ux + uy * uy)

  (along, length, cross) = (ux * wx + uy * wy, ux * ux + uy * uy, ux * wy - uy * wx)
  prove gap(ux, uy, wx, wy, along, length) == cross * cross * length
  scaling_keeps_order(cross * cross, limit * length, length)
}

proof fn small_gap_reaches(segment: Segment, spot: Spot, point: Point, distance: Int) {
  require 0 <= spot.share <= spot.whole, spot.whole > 0
  require gap(
    segment.to.x - segment.from.x,
    segment.to.y - segment.from.y,
    point.x - segment.from.x,
    point.y - segment.from.y,
    spot.share,
    spot.whole,
  ) <= distance * distance * spot.whole * spot.whole
  claim segment.reaches_at(spot, point, distance)
}

proof fn nearest_spot_reaches(segment: Segment, point: Point, distance: Int) {
  claim if segment.nearest_is_within(point, distance) {
    any spot: Spot { segment.reaches_at(spot, point, distance) }
  }

  (ux, uy) = (segment.to.x - segment.from.x, segment.to.y - segment.from.y)
  (wx, wy) = (point.x - segment.from.x, point.y - segment.from.y)
  (along, length) = (ux * wx + uy * wy, ux * ux + uy * uy)
  if segment.nearest_is_within(point, distance) {
    if along <= 0 {
      prove segment.reaches_at(Spot { share: 0, whole: 1 }, point, distance)
    } else if along >= length {
      prove segment.reaches_at(Spot { share: 1, whole: 1 }, point, distance)
    } else {
      gap_at_foot(ux, uy, wx, wy, distance * distance)
      small_gap_reaches(segment, Spot { share: along, whole: length }, point, distance)
    }
  }
}

proof fn nearest_spot_decides(segment: Segment, point: Point, distance: Int) {
  claim segment.nearest_is_within(point, distance)
    == any spot: Spot { segment.reaches_at(spot, point, distance) }

  nearest_spot_reaches(segment, point, distance)
  prove every spot: Spot {
    if segment.reaches_at(spot, point, distance) { segment.nearest_is_within(point, distance) }
  } by {
    no_spot_is_nearer(segment, spot, point, distance)
  }
}
