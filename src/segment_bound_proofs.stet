// Why a box or a band around a segment is at least as near to anything as the segment is.
part of segments

spec fn is_no_longer(x: Int, y: Int, length: Int) -> Bool {
  length >= 0 and x * x + y * y <= length * length
}

proof fn scaled_vector(x: Int, y: Int, length: Int, factor: Int) {
  require is_no_longer(x, y, length), factor >= 0
  claim is_no_longer(factor * x, factor * y, factor * length)
}

// The triangle inequality.
proof fn added_vectors(a_x: Int, a_y: Int, a: Int, b_x: Int, b_y: Int, b: Int) {
  require is_no_longer(a_x, a_y, a), is_no_longer(b_x, b_y, b)
  claim is_no_longer(a_x + b_x, a_y + b_y, a + b)

  (dot, cross) = (a_x * b_x + a_y * b_y, a_x * b_y - a_y * b_x)
  (first, second) = (a_x * a_x + a_y * a_y, b_x * b_x + b_y * b_y)

  // So the dot product is at most the product of the lengths.
  prove dot * dot + cross * cross == first * second
  square_is_nonnegative(cross)
  product_of_nonnegatives(a * a - first, second)
  root_is_bounded(dot, a * b)
}

// One axis of the gap from a spot on a segment to a point.
spec fn axis_gap(from: Int, to: Int, spot: Spot, point: Int) -> Int {
  spot.whole * (point - from) - spot.share * (to - from)
}

// The spine's spots `first` and `last` are by the segment's ends. The one that's as far between
// them as `at` is along the segment has a gap that's the sum of three others.
proof fn spots_carry(
  spine: Segment,
  segment: Segment,
  other: Segment,
  first: Spot,
  last: Spot,
  at: Spots,
  reach: Int,
  distance: Int,
) {
  require reach >= 0, distance >= 0, segment.reaches_between(other, at, distance)
  require spine.reaches_at(first, segment.from, reach), spine.reaches_at(last, segment.to, reach)
  claim spine.comes_within(other, distance + reach)

  (rest, both) = (at.whole - at.ours, first.whole * last.whole)
  (on_first, on_last) = (rest * last.whole, at.ours * first.whole)
  carried = Spots {
    ours: on_first * first.share + on_last * last.share,
    theirs: at.theirs * both,
    whole: at.whole * both,
  }

  (a_x, a_y) = (
    axis_gap(spine.from.x, spine.to.x, first, segment.from.x),
    axis_gap(spine.from.y, spine.to.y, first, segment.from.y),
  )
  (b_x, b_y) = (
    axis_gap(spine.from.x, spine.to.x, last, segment.to.x),
    axis_gap(spine.from.y, spine.to.y, last, segment.to.y),
  )
  (c_x, c_y) = segment.gap_between(other, at)
  (a, b, c) = (reach * first.whole, reach * last.whole, distance * at.whole)
  scaled_vector(a_x, a_y, a, on_first)
  scaled_vector(b_x, b_y, b, on_last)
  scaled_vector(c_x, c_y, c, both)
  added_vectors(
    on_first * a_x,
    on_first * a_y,
    on_first * a,
    on_last * b_x,
    on_last * b_y,
    on_last * b,
  )
  (x, y) = (on_first * a_x + on_last * b_x, on_first * a_y + on_last * b_y)
  added_vectors(x, y, on_first * a + on_last * b, both * c_x, both * c_y, both * c)
  prove spine.gap_between(other, carried) == (x + both * c_x, y + both * c_y)
  short_gap_reaches(spine, other, carried, distance + reach)
}

spec fn Segment.gap_between(self, other: Segment, at: Spots) -> (Int, Int) {
  (
    at.whole * (other.from.x - @from.x)
      + at.theirs * (other.to.x - other.from.x)
      - at.ours * (@to.x - @from.x),
    at.whole * (other.from.y - @from.y)
      + at.theirs * (other.to.y - other.from.y)
      - at.ours * (@to.y - @from.y),
  )
}

proof fn short_gap_reaches(one: Segment, other: Segment, at: Spots, distance: Int) {
  require 0 <= at.ours <= at.whole, 0 <= at.theirs <= at.whole, at.whole > 0
  require is_no_longer(
    one.gap_between(other, at).0,
    one.gap_between(other, at).1,
    distance * at.whole,
  )
  claim one.comes_within(other, distance)
}

// If both of a segment's ends are within `reach` of a spine, the spine is at most that much further
// from anything.
pub proof fn spine_is_near(
  spine: Segment,
  segment: Segment,
  other: Segment,
  reach: Int,
  distance: Int,
) {
  require reach >= 0, distance >= 0
  require spine.nearest_is_within(segment.from, reach), spine.nearest_is_within(segment.to, reach)
  claim if segment.comes_within(other, distance) { spine.comes_within(other, distance + reach) }

  nearest_spot_reaches(spine, segment.from, reach)
  nearest_spot_reaches(spine, segment.to, reach)
  prove every first: Spot {
    every last: Spot {
      every at: Spots {
        if spine.reaches_at(first, segment.from, reach)
            and spine.reaches_at(last, segment.to, reach)
            and segment.reaches_between(other, at, distance) {
          spine.comes_within(other, distance + reach)
        }
      }
    }
  } by {
    spots_carry(spine, segment, other, first, last, at, reach, distance)
  }
}

// On one axis, spots on two segments are at least as far apart as ranges that hold the segments.
proof fn axis_gap_is_wide(a: Int, b: Int, c: Int, d: Int, at: Spots, apart: Int) {
  require 0 <= at.ours <= at.whole, 0 <= at.theirs <= at.whole, apart >= 0
  require apart == 0 or max(a, b) + apart <= min(c, d) or max(c, d) + apart <= min(a, b)

  spec between = at.whole * (c - a) + at.theirs * (d - c) - at.ours * (b - a)
  claim (apart * at.whole) * (apart * at.whole) <= between * between

  product_of_nonnegatives(between.abs() - apart * at.whole, between.abs() + apart * at.whole)
}

proof fn box_is_near_spots(box: Bounds, one: Segment, other: Segment, at: Spots, distance: Int) {
  require box.holds(one.bounds()), one.reaches_between(other, at, distance)
  claim box.squared_gap(other.bounds()) <= distance * distance

  theirs = other.bounds()
  across = max(max(theirs.left - box.right, box.left - theirs.right), 0)
  up = max(max(theirs.bottom - box.top, box.bottom - theirs.top), 0)
  axis_gap_is_wide(one.from.x, one.to.x, other.from.x, other.to.x, at, across)
  axis_gap_is_wide(one.from.y, one.to.y, other.from.y, other.to.y, at, up)
}

pub proof fn box_is_near(box: Bounds, one: Segment, other: Segment, distance: Int) {
  claim if box.holds(one.bounds()) and one.comes_within(other, distance) {
    box.squared_gap(other.bounds()) <= distance * distance
  }

  prove every at: Spots {
    if box.holds(one.bounds()) and one.reaches_between(other, at, distance) {
      box.squared_gap(other.bounds()) <= distance * distance
    }
  } by {
    box_is_near_spots(box, one, other, at, distance)
  }
}

pub proof fn boxes_are_near(
  ours: Bounds,
  one: Segment,
  theirs: Bounds,
  other: Segment,
  distance: Int,
) {
  claim if ours.holds(one.bounds())
      and theirs.holds(other.bounds())
      and one.comes_within(other, distance) {
    ours.squared_gap(theirs) <= distance * distance
  }

  box_is_near(ours, one, other, distance)
}

// Whether both of the other's ends are at least this far past one end of the segment, and this far
// to one side of it. Both are multiplied by the segment's length.
pub spec fn Segment.keeps_from(self, other: Segment, along: Int, across: Int) -> Bool {
  are_outside(@dot(other.from), @dot(other.to), squared_distance(@from, @to), along)
    and are_outside(@cross(other.from), @cross(other.to), 0, across)
}

// Whether two numbers are both at least `apart` below 0, or both that far above `end`.
spec fn are_outside(first: Int, second: Int, end: Int, apart: Int) -> Bool {
  apart == 0 or (apart > 0 and (max(first, second) <= -apart or end + apart <= min(first, second)))
}

proof fn turned_axis_is_wide(between: Int, first: Int, last: Int, end: Int, at: Spots, apart: Int) {
  require 0 <= at.ours <= at.whole, 0 <= at.theirs <= at.whole, end >= 0
  require are_outside(first, last, end, apart)
  require between == at.whole * first + at.theirs * (last - first) - at.ours * end
  claim (apart * at.whole) * (apart * at.whole) <= between * between

  axis_gap_is_wide(0, end, first, last, at, apart)
}

// This is Pythagoras again, with the plane turned to make the first segment level.
proof fn turned_spots_are_apart(
  one: Segment,
  other: Segment,
  at: Spots,
  along: Int,
  across: Int,
  distance: Int,
) {
  require one.keeps_from(other, along, across), one.reaches_between(other, at, distance)

  spec length = squared_distance(one.from, one.to)
  claim along * along + across * across <= distance * distance * length

  (dx, dy) = (one.to.x - one.from.x, one.to.y - one.from.y)
  (x, y) = one.gap_between(other, at)
  (first, last) = (one.dot(other.from), one.dot(other.to))
  (near, far) = (one.cross(other.from), one.cross(other.to))
  turned_axis_is_wide(dx * x + dy * y, first, last, length, at, along)
  turned_axis_is_wide(dx * y - dy * x, near, far, 0, at, across)
  turned_vector(dx, dy, x, y, along, across, at.whole, distance)
}

proof fn turned_vector(
  dx: Int,
  dy: Int,
  x: Int,
  y: Int,
  along: Int,
  across: Int,
  whole: Int,
  distance: Int,
) {
  require whole > 0, x * x + y * y <= distance * distance * whole * whole
  require (along * whole) * (along * whole) <= (dx * x + dy * y) * (dx * x + dy * y)
  require (across * whole) * (across * whole) <= (dx * y - dy * x) * (dx * y - dy * x)
  claim along * along + across * across <= distance * distance * (dx * dx + dy * dy)

  (dot, cross, length) = (dx * x + dy * y, dx * y - dy * x, dx * dx + dy * dy)

  // Turning the plane multiplies every squared length by the same amount.
  prove dot * dot + cross * cross == length * (x * x + y * y)
  product_of_nonnegatives(length, distance * distance * whole * whole - x * x - y * y)
}

pub proof fn turned_gap_is_least(
  one: Segment,
  other: Segment,
  along: Int,
  across: Int,
  distance: Int,
) {
  claim if one.keeps_from(other, along, across) and one.comes_within(other, distance) {
    along * along + across * across <= distance * distance * squared_distance(one.from, one.to)
  }

  prove every at: Spots {
    if one.keeps_from(other, along, across) and one.reaches_between(other, at, distance) {
      along * along + across * across <= distance * distance * squared_distance(one.from, one.to)
    }
  } by {
    turned_spots_are_apart(one, other, at, along, across, distance)
  }
}

pub proof fn nearest_by_cases(segment: Segment, point: Point, distance: Int) {
  spec (along, length) = (segment.dot(point), squared_distance(segment.from, segment.to))
  claim segment.nearest_is_within(point, distance)
    == if along <= 0 {
      squared_distance(segment.from, point) <= distance * distance
    } else if along >= length {
      squared_distance(segment.to, point) <= distance * distance
    } else {
      segment.cross(point) * segment.cross(point) <= distance * distance * length
    }
}

pub proof fn nearness_grows(segment: Segment, point: Point, distance: Int, further: Int) {
  require 0 <= distance <= further
  claim if segment.nearest_is_within(point, distance) { segment.nearest_is_within(point, further) }

  product_of_nonnegatives(
    further * further - distance * distance,
    squared_distance(segment.from, segment.to),
  )
}
