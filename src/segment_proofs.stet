// The lemmas behind the claims on segments. In them, u runs along a segment, and w runs from its
// start to the point.
part of segments

// The three cases: the nearest spot is the start, the end, or the foot of the perpendicular.
spec fn is_within(ux: Int, uy: Int, wx: Int, wy: Int, limit: Int) -> Bool {
  (along, length) = (ux * wx + uy * wy, ux * ux + uy * uy)
  if along <= 0 { return wx * wx + wy * wy <= limit }
  if along >= length {
    return (wx - ux) * (wx - ux) + (wy - uy) * (wy - uy) <= limit
  }

  (ux * wy - uy * wx) * (ux * wy - uy * wx) <= limit * length
}

pub spec fn Segment.nearest_is_within(self, point: Point, distance: Int) -> Bool {
  is_within(
    @to.x - @from.x,
    @to.y - @from.y,
    point.x - @from.x,
    point.y - @from.y,
    distance * distance,
  )
}

spec fn gap(ux: Int, uy: Int, wx: Int, wy: Int, share: Int, whole: Int) -> Int {
  (whole * wx - share * ux) * (whole * wx - share * ux)
    + (whole * wy - share * uy) * (whole * wy - share * uy)
}

proof fn scaling_keeps_order(a: Int, b: Int, factor: Int) {
  require factor > 0
  claim (a * factor <= b * factor) == (a <= b)
}

proof fn product_of_nonnegatives(a: Int, b: Int) {
  require a >= 0, b >= 0
  claim a * b >= 0
}

proof fn square_is_nonnegative(a: Int) { claim a * a >= 0 }

proof fn gap_is_least_at_nearest(
  ux: Int,
  uy: Int,
  wx: Int,
  wy: Int,
  share: Int,
  whole: Int,
  limit: Int,
) {
  require 0 <= share <= whole, whole > 0, gap(ux, uy, wx, wy, share, whole) <= limit * whole * whole
  claim is_within(ux, uy, wx, wy, limit)

  (along, length, cross) = (ux * wx + uy * wy, ux * ux + uy * uy, ux * wy - uy * wx)
  squared = gap(ux, uy, wx, wy, share, whole)
  square_is_nonnegative(ux)
  if along <= 0 {
    // The gap is the one at the start, plus a term that can't be negative.
    prove squared
      == (wx * wx + wy * wy) * (whole * whole) + share * (share * length - 2 * whole * along)
  } else if along >= length {
    to_end = (wx - ux) * (wx - ux) + (wy - uy) * (wy - uy)
    rest = (whole - share) * length + 2 * whole * (along - length)

    // The same goes for the end.
    prove squared == to_end * (whole * whole) + (whole - share) * rest
    product_of_nonnegatives(whole - share, rest)
  } else {
    miss = share * length - whole * along

    // The gap has a fixed part across the segment, and a part along it that's 0 at the foot.
    prove squared * length == cross * cross * (whole * whole) + miss * miss
    square_is_nonnegative(miss)
    scaling_keeps_order(cross * cross, limit * length, whole * whole)
  }
}

proof fn no_spot_is_nearer(segment: Segment, spot: Spot, point: Point, distance: Int) {
  claim if segment.reaches_at(spot, point, distance) { segment.nearest_is_within(point, distance) }

  (from, to) = (segment.from, segment.to)
  if segment.reaches_at(spot, point, distance) {
    gap_is_least_at_nearest(
      to.x - from.x,
      to.y - from.y,
      point.x - from.x,
      point.y - from.y,
      spot.share,
      spot.whole,
      distance * distance,
    )
  }
}

proof fn gap_at_foot(ux: Int, uy: Int, wx: Int, wy: Int, limit: Int) {
  require 0 < ux * wx + uy * wy < ux * ux + uy * uy, is_within(ux, uy, wx, wy, limit)
  claim gap(ux, uy, wx, wy, ux * wx + uy * wy, ux * ux + uy * uy)
    <= limit * (ux * ux + uy * uy) * (ux * ux + uy * uy)
}

proof fn small_gap_reaches(segment: Segment, spot: Spot, point: Point, distance: Int) {
  require 0 <= spot.share <= spot.whole, spot.whole > 0
  require gap(
    segment.to.x - segment.from.x,
    segment.to.y - segment.from.y,
    point.x - segment.from.x,
    point.y - segment.from.y,
    spot.share,
    spot.whole,
  ) <= distance * distance * spot.whole * spot.whole
  claim segment.reaches_at(spot, point, distance)
}

proof fn nearest_spot_reaches(segment: Segment, point: Point, distance: Int) {
  claim if segment.nearest_is_within(point, distance) {
    any spot: Spot { segment.reaches_at(spot, point, distance) }
  }

  (ux, uy) = (segment.to.x - segment.from.x, segment.to.y - segment.from.y)
  (wx, wy) = (point.x - segment.from.x, point.y - segment.from.y)
  (along, length) = (ux * wx + uy * wy, ux * ux + uy * uy)
  if segment.nearest_is_within(point, distance) {
    if along <= 0 {
      prove segment.reaches_at(Spot { share: 0, whole: 1 }, point, distance)
    } else if along >= length {
      prove segment.reaches_at(Spot { share: 1, whole: 1 }, point, distance)
    } else {
      gap_at_foot(ux, uy, wx, wy, distance * distance)
      small_gap_reaches(segment, Spot { share: along, whole: length }, point, distance)
    }
  }
}

proof fn nearest_spot_decides(segment: Segment, point: Point, distance: Int) {
  claim segment.nearest_is_within(point, distance)
    == any spot: Spot { segment.reaches_at(spot, point, distance) }

  nearest_spot_reaches(segment, point, distance)
  prove every spot: Spot {
    if segment.reaches_at(spot, point, distance) { segment.nearest_is_within(point, distance) }
  } by {
    no_spot_is_nearer(segment, spot, point, distance)
  }
}

proof fn root_is_bounded(a: Int, b: Int) {
  require b >= 0, a * a <= b * b
  claim -b <= a <= b
}

// One axis of `reaches_at`, where `across` is the gap on the other.
proof fn gap_bounds_axis(u: Int, w: Int, across: Int, spot: Spot, distance: Int) {
  require 0 <= spot.share <= spot.whole, spot.whole > 0, distance >= 0
  require (spot.whole * w - spot.share * u) * (spot.whole * w - spot.share * u) + across * across
    <= distance * distance * spot.whole * spot.whole
  claim min(u, 0) - distance <= w <= max(u, 0) + distance

  root_is_bounded(spot.whole * w - spot.share * u, distance * spot.whole)
}

proof fn reached_point_is_by_box(segment: Segment, spot: Spot, point: Point, distance: Distance) {
  claim if segment.reaches_at(spot, point, distance) { segment.box_reaches(point, distance) }

  (ux, uy) = (segment.to.x - segment.from.x, segment.to.y - segment.from.y)
  (wx, wy) = (point.x - segment.from.x, point.y - segment.from.y)
  if segment.reaches_at(spot, point, distance) {
    gap_bounds_axis(ux, wx, spot.whole * wy - spot.share * uy, spot, distance)
    gap_bounds_axis(uy, wy, spot.whole * wx - spot.share * ux, spot, distance)
  }
}

proof fn near_point_is_by_box(segment: Segment, point: Point, distance: Distance) {
  claim every spot: Spot {
    if segment.reaches_at(spot, point, distance) { segment.box_reaches(point, distance) }
  } by {
    reached_point_is_by_box(segment, spot, point, distance)
  }
}

// Where segments cross, each end is weighted by how far its other end is from the other segment.
proof fn crossing_boxes_meet(one: Segment, other: Segment) {
  claim if one.separates(other) and other.separates(one) { one.bounds().meets(other.bounds()) }

  (a, b, c, d) = (one.from, one.to, other.from, other.to)
  (off_a, off_b, off_c, off_d) = (other.cross(a), other.cross(b), one.cross(c), one.cross(d))
  if one.separates(other) and other.separates(one) {
    // The crossing lies within both segments' ranges on one axis.
    opposite_signs_overlap(a.x, b.x, c.x, d.x, (off_a, off_b, off_c, off_d))

    // The crossing lies within both segments' ranges on the other axis too.
    opposite_signs_overlap(a.y, b.y, c.y, d.y, (off_a, off_b, off_c, off_d))
  }
}

proof fn opposite_signs_overlap(a: Int, b: Int, c: Int, d: Int, off: (Int, Int, Int, Int)) {
  require off.0 < 0 < off.1 or off.1 < 0 < off.0, off.2 < 0 < off.3 or off.3 < 0 < off.2
  require off.0 - off.1 == off.3 - off.2, off.0 * b - off.1 * a == off.3 * c - off.2 * d
  claim min(a, b) <= max(c, d) and min(c, d) <= max(a, b)
}

proof fn side_decides_ray(segment: Segment, start: Point) {
  claim if segment.passes_level(start) {
    (any spot: Spot { segment.is_on_ray(spot, start) })
      == (segment.cross(start) * (segment.to.y - segment.from.y).sign() > 0)
  }

  (rise, height) = (segment.to.y - segment.from.y, start.y - segment.from.y)
  if segment.passes_level(start) {
    level = if rise > 0 {
      Spot { share: height, whole: rise }
    } else {
      Spot { share: -height, whole: -rise }
    }

    prove segment.is_on_ray(level, start) == (segment.cross(start) * rise.sign() > 0)
    prove every spot: Spot {
      if segment.is_on_ray(spot, start) { segment.cross(start) * rise.sign() > 0 }
    }
  }
}
