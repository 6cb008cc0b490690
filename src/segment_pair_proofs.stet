// The lemmas behind the claim on two segments. In them, u runs along the first, v along the second,
// and w from the start of the first to the start of the second.
//
// The gap between two spots is linear in the spots, and vanishes where the segments' lines meet.
// Unless that's inside both segments, sliding toward it reaches an end without widening the gap.
part of segments

spec data Vectors { ux: Int, uy: Int, vx: Int, vy: Int, wx: Int, wy: Int }

spec fn vectors_of(one: Segment, other: Segment) -> Vectors {
  Vectors {
    ux: one.to.x - one.from.x,
    uy: one.to.y - one.from.y,
    vx: other.to.x - other.from.x,
    vy: other.to.y - other.from.y,
    wx: other.from.x - one.from.x,
    wy: other.from.y - one.from.y,
  }
}

spec fn Vectors.gap_x(self, at: Spots) -> Int { at.whole * @wx + at.theirs * @vx - at.ours * @ux }
spec fn Vectors.gap_y(self, at: Spots) -> Int { at.whole * @wy + at.theirs * @vy - at.ours * @uy }
spec fn Vectors.has_no_gap(self, at: Spots) -> Bool { @gap_x(at) == 0 and @gap_y(at) == 0 }

spec fn Vectors.is_close(self, at: Spots, distance: Int) -> Bool {
  @gap_x(at) * @gap_x(at) + @gap_y(at) * @gap_y(at) <= distance * distance * at.whole * at.whole
}

// How far the spots are from each of the four ends.
spec fn Spots.room(self, end: Int) -> Int {
  if end == 0 { return @ours }
  if end == 1 { return @whole - @ours }
  if end == 2 { @theirs } else { @whole - @theirs }
}

spec fn Spots.least_room(self) -> Int { min(min(@room(0), @room(1)), min(@room(2), @room(3))) }

// Where the lines meet. If they're parallel, `whole` is 0, and this is a direction to slide in.
spec fn Vectors.meeting(self) -> Spots {
  turn = @ux * @vy - @uy * @vx
  (ours, theirs) = (@wx * @vy - @wy * @vx, @wx * @uy - @wy * @ux)
  if turn > 0 { return Spots { ours, theirs, whole: turn } }
  if turn < 0 { return Spots { ours: -ours, theirs: -theirs, whole: -turn } }
  if @ux != 0 { return Spots { ours: @vx, theirs: @ux, whole: 0 } }
  if @uy != 0 {
    Spots { ours: @vy, theirs: @uy, whole: 0 }
  } else {
    Spots { ours: 1, theirs: 0, whole: 0 }
  }
}

proof fn meeting_has_no_gap(vectors: Vectors) {
  claim vectors.has_no_gap(vectors.meeting()) and vectors.meeting().whole >= 0
  claim vectors.meeting().whole > 0 or vectors.meeting().least_room() < 0
}

pub spec fn Segment.crosses(self, other: Segment) -> Bool {
  @separates(other) and other.separates(self)
}

proof fn crossing_is_meeting_inside(one: Segment, other: Segment) {
  claim one.crosses(other) == (vectors_of(one, other).meeting().least_room() > 0)
}

spec fn blend(a: Int, from: Spots, b: Int, to: Spots) -> Spots {
  Spots {
    ours: a * from.ours + b * to.ours,
    theirs: a * from.theirs + b * to.theirs,
    whole: a * from.whole + b * to.whole,
  }
}

proof fn longer_whole_is_close(x: Int, y: Int, whole: Int, a: Int, longer: Int, distance: Int) {
  require x * x + y * y <= distance * distance * whole * whole,
    a > 0,
    whole > 0,
    longer >= a * whole
  claim (a * x) * (a * x) + (a * y) * (a * y) <= distance * distance * longer * longer

  scaling_keeps_order(x * x + y * y, distance * distance * whole * whole, a * a)
}

proof fn sliding_stays_close(
  vectors: Vectors,
  a: Int,
  from: Spots,
  b: Int,
  to: Spots,
  distance: Int,
) {
  require a > 0, b >= 0, from.whole > 0, to.whole >= 0
  require vectors.is_close(from, distance), vectors.has_no_gap(to)
  claim blend(a, from, b, to).whole > 0 and vectors.is_close(blend(a, from, b, to), distance)

  slid = blend(a, from, b, to)
  prove vectors.gap_x(slid) == a * vectors.gap_x(from) + b * vectors.gap_x(to)
  prove vectors.gap_y(slid) == a * vectors.gap_y(from) + b * vectors.gap_y(to)
  longer_whole_is_close(
    vectors.gap_x(from),
    vectors.gap_y(from),
    from.whole,
    a,
    slid.whole,
    distance,
  )
}

// The room at `other`, once the spots have slid as far as `end`.
spec fn room_left(from: Spots, to: Spots, end: Int, other: Int) -> Int {
  from.room(end) * to.room(other) - to.room(end) * from.room(other)
}

// The first of the ends up to `last` that sliding runs into, if there's any.
spec fn first_end(from: Spots, to: Spots, last: Int) -> Int {
  claim 0 <= result <= max(last, 0)

  if last <= 0 { return 0 }
  best = first_end(from, to, last - 1)
  if to.room(last) < 0 and (to.room(best) >= 0 or room_left(from, to, best, last) < 0) {
    last
  } else {
    best
  }
}

proof fn ratios_are_ordered(a: Int, x: Int, b: Int, y: Int, c: Int, z: Int) {
  require x < 0, y < 0, z < 0, a * y - x * b >= 0, b * z - y * c >= 0
  claim a * z - x * c >= 0
}

proof fn first_end_is_first(from: Spots, to: Spots, last: Int, other: Int) {
  require 0 <= other <= last, to.room(other) < 0
  claim to.room(first_end(from, to, last)) < 0
    and room_left(from, to, first_end(from, to, last), other) >= 0
  decreases last

  if last > 0 and other < last {
    first_end_is_first(from, to, last - 1, other)
    best = first_end(from, to, last - 1)
    if to.room(last) < 0 and room_left(from, to, best, last) < 0 {
      ratios_are_ordered(
        from.room(last),
        to.room(last),
        from.room(best),
        to.room(best),
        from.room(other),
        to.room(other),
      )
    }
  }
}

spec fn slide(from: Spots, to: Spots) -> Spots {
  end = first_end(from, to, 3)
  blend(-to.room(end), from, from.room(end), to)
}

proof fn slide_leaves_room(from: Spots, to: Spots, other: Int) {
  require from.least_room() >= 0, to.room(first_end(from, to, 3)) < 0, 0 <= other <= 3
  claim slide(from, to).room(other) == room_left(from, to, first_end(from, to, 3), other)
  claim slide(from, to).room(other) >= 0

  if to.room(other) < 0 { first_end_is_first(from, to, 3, other) }
}

proof fn slide_stops_at_an_end(from: Spots, to: Spots) {
  require from.least_room() >= 0, to.least_room() < 0
  claim to.room(first_end(from, to, 3)) < 0 and slide(from, to).least_room() == 0

  // It goes past none of the four ends.
  slide_leaves_room(from, to, 0)
  slide_leaves_room(from, to, 1)
  slide_leaves_room(from, to, 2)
  slide_leaves_room(from, to, 3)
}

pub spec fn Segment.is_end_near(self, other: Segment, distance: Int) -> Bool {
  @nearest_is_within(other.from, distance)
    or @nearest_is_within(other.to, distance)
    or other.nearest_is_within(@from, distance)
    or other.nearest_is_within(@to, distance)
}

// With one spot at an end, the gap is the one between that end and the other spot.
proof fn gaps_at_ends(one: Segment, other: Segment, spot: Spot, distance: Int) {
  claim one.reaches_at(spot, other.from, distance) == one.reaches_between(
    other,
    Spots { ours: spot.share, theirs: 0, whole: spot.whole },
    distance,
  )
  claim one.reaches_at(spot, other.to, distance) == one.reaches_between(
    other,
    Spots { ours: spot.share, theirs: spot.whole, whole: spot.whole },
    distance,
  )
  claim other.reaches_at(spot, one.from, distance) == one.reaches_between(
    other,
    Spots { ours: 0, theirs: spot.share, whole: spot.whole },
    distance,
  )
  claim other.reaches_at(spot, one.to, distance) == one.reaches_between(
    other,
    Spots { ours: spot.whole, theirs: spot.share, whole: spot.whole },
    distance,
  )
}

proof fn reaching_is_being_close(one: Segment, other: Segment, at: Spots, distance: Int) {
  claim one.reaches_between(other, at, distance)
    == (at.whole > 0 and at.least_room() >= 0 and vectors_of(one, other).is_close(at, distance))
}

proof fn close_at_an_end(one: Segment, other: Segment, at: Spots, distance: Int) {
  require at.least_room() == 0, one.reaches_between(other, at, distance)
  claim one.is_end_near(other, distance)

  (ours, theirs) =
    (Spot { share: at.ours, whole: at.whole }, Spot { share: at.theirs, whole: at.whole })
  gaps_at_ends(one, other, ours, distance)
  gaps_at_ends(one, other, theirs, distance)

  // Whichever end it is, the spot that's nearest to it is close enough too.
  no_spot_is_nearer(one, ours, other.from, distance)
  no_spot_is_nearer(one, ours, other.to, distance)
  no_spot_is_nearer(other, theirs, one.from, distance)
  no_spot_is_nearer(other, theirs, one.to, distance)
}

proof fn meeting_reaches(one: Segment, other: Segment, distance: Int) {
  require vectors_of(one, other).meeting().least_room() >= 0
  claim one.reaches_between(other, vectors_of(one, other).meeting(), distance)

  meeting = vectors_of(one, other).meeting()
  meeting_has_no_gap(vectors_of(one, other))
  square_is_nonnegative(distance * meeting.whole)
  reaching_is_being_close(one, other, meeting, distance)
}

proof fn no_spots_are_nearer(one: Segment, other: Segment, at: Spots, distance: Int) {
  require one.reaches_between(other, at, distance)
  claim one.is_end_near(other, distance) or one.crosses(other)

  vectors = vectors_of(one, other)
  meeting = vectors.meeting()
  crossing_is_meeting_inside(one, other)
  if meeting.least_room() == 0 {
    meeting_reaches(one, other, distance)
    close_at_an_end(one, other, meeting, distance)
  } else if meeting.least_room() < 0 {
    end = first_end(at, meeting, 3)
    meeting_has_no_gap(vectors)
    reaching_is_being_close(one, other, at, distance)
    slide_stops_at_an_end(at, meeting)
    sliding_stays_close(vectors, -meeting.room(end), at, at.room(end), meeting, distance)

    // The spots are still close, and one of them is now at an end.
    reaching_is_being_close(one, other, slide(at, meeting), distance)
    close_at_an_end(one, other, slide(at, meeting), distance)
  }
}

proof fn near_end_comes_within(one: Segment, other: Segment, distance: Int) {
  claim if one.is_end_near(other, distance) { one.comes_within(other, distance) }

  nearest_spot_reaches(one, other.from, distance)
  nearest_spot_reaches(one, other.to, distance)
  nearest_spot_reaches(other, one.from, distance)
  nearest_spot_reaches(other, one.to, distance)
  prove every spot: Spot {
    if one.reaches_at(spot, other.from, distance)
        or one.reaches_at(spot, other.to, distance)
        or other.reaches_at(spot, one.from, distance)
        or other.reaches_at(spot, one.to, distance) {
      one.comes_within(other, distance)
    }
  } by {
    gaps_at_ends(one, other, spot, distance)
  }
}

pub proof fn ends_and_crossing_decide(one: Segment, other: Segment, distance: Int) {
  claim one.comes_within(other, distance)
    == (one.is_end_near(other, distance) or one.crosses(other))

  near_end_comes_within(one, other, distance)
  if one.crosses(other) { meeting_reaches(one, other, distance) }
  prove every at: Spots {
    if one.reaches_between(other, at, distance) {
      one.is_end_near(other, distance) or one.crosses(other)
    }
  } by {
    no_spots_are_nearer(one, other, at, distance)
  }
}

pub proof fn nearness_is_mutual(one: Segment, other: Segment, distance: Distance) {
  claim one.comes_within(other, distance) == other.comes_within(one, distance)

  ends_and_crossing_decide(one, other, distance)
}

// Looking only at boxes that meet, once one is grown, loses no near segments.
pub proof fn near_boxes_meet(one: Segment, other: Segment, distance: Distance) {
  claim if one.comes_within(other, distance) { one.bounds().meets(other.bounds().grown(distance)) }

  ends_and_crossing_decide(one, other, distance)
  crossing_boxes_meet(one, other)
  nearest_spot_reaches(one, other.from, distance)
  nearest_spot_reaches(one, other.to, distance)
  nearest_spot_reaches(other, one.from, distance)
  nearest_spot_reaches(other, one.to, distance)
  near_point_is_by_box(one, other.from, distance)
  near_point_is_by_box(one, other.to, distance)
  near_point_is_by_box(other, one.from, distance)
  near_point_is_by_box(other, one.to, distance)
}

// Whether the point is between the rays from the segment's two ends.
pub spec fn Segment.shades(self, point: Point) -> Bool {
  (@from.y < point.y <= @to.y and @cross(point) < 0)
    or (@to.y < point.y <= @from.y and @cross(point) > 0)
}

spec fn is_between(a: Int, b: Int) -> Bool { a <= 0 <= b or b <= 0 <= a }

spec fn ray_hits(from: Int, to: Int, level: Int, side: Int) -> Bool {
  (from <= level < to and side > 0) or (to <= level < from and side < 0)
}

spec fn is_shaded(from: Int, to: Int, level: Int, side: Int) -> Bool {
  (from < level <= to and side < 0) or (to < level <= from and side > 0)
}

// Here a and b are the levels of an edge's ends, p and q those of a step's, and `off` says how far
// each is to the left of the other segment.
proof fn levels_balance(a: Int, b: Int, p: Int, q: Int, off: (Int, Int, Int, Int)) {
  require off.0 - off.1 == off.3 - off.2, off.0 * b - off.1 * a == off.3 * p - off.2 * q
  require off.0 == off.1 or not (is_between(off.0, off.1) and is_between(off.2, off.3))
  claim (ray_hits(a, b, p, off.2) != ray_hits(a, b, q, off.3))
    == (is_shaded(p, q, a, off.0) != is_shaded(p, q, b, off.1))

  prove off.1 * (b - a) == off.3 * (p - b) - off.2 * (q - b)
  prove off.3 * (p - q) == off.0 * (b - q) - off.1 * (a - q)
}

// A step and the rays from its ends bound a strip. An edge that keeps off the step goes into or out
// of that strip exactly when it crosses one ray and not the other.
pub proof fn step_changes_crossing(edge: Segment, step: Segment, distance: Distance) {
  require not edge.comes_within(step, distance)
  claim (edge.crosses_ray(step.from) != edge.crosses_ray(step.to))
    == (step.shades(edge.from) != step.shades(edge.to))

  off = (step.cross(edge.from), step.cross(edge.to), edge.cross(step.from), edge.cross(step.to))
  crossing_is_meeting_inside(edge, step)
  if vectors_of(edge, step).meeting().least_room() >= 0 { meeting_reaches(edge, step, distance) }
  levels_balance(edge.from.y, edge.to.y, step.from.y, step.to.y, (off.0, off.1, off.2, off.3))
}
