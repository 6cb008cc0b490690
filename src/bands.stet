// A band is all that's within some radius of a segment. It fits a slanting run of edges far more
// closely than an upright box does.
import ./approaches { Gap }
import ./fractions
import ./plane { Bounds, Point }
import ./segments { Segment, squared_distance }

pub data Band { spine: Segment, radius: i128 = 0 } where radius >= 0

// Whether the segment's distance from the band is at most this.
pub spec fn Band.comes_within(self, other: Segment, distance: Int) -> Bool {
  distance >= 0 and @spine.comes_within(other, distance + @radius)
}

// Whether it's at least as near to everything as the inner band is.
pub spec fn Band.holds(self, inner: Band) -> Bool {
  every other: Segment {
    every distance: Int {
      if inner.comes_within(other, distance) { @comes_within(other, distance) }
    }
  }
}

spec fn are_ends_within(spine: Segment, other: Segment, radius: Int) -> Bool {
  opaque
  radius >= 0
    and spine.nearest_is_within(other.from, radius)
    and spine.nearest_is_within(other.to, radius)
}

proof fn still_within(spine: Segment, other: Segment, radius: Int, wider: Int) {
  claim if radius <= wider and are_ends_within(spine, other, radius) {
    are_ends_within(spine, other, wider)
  }

  // The same goes for each end.
  if 0 <= radius <= wider {
    segments.nearness_grows(spine, other.from, radius, wider)
    segments.nearness_grows(spine, other.to, radius, wider)
  }
}

spec fn has_room(spine: Segment, radius: Int, inner: Band) -> Bool {
  any needed: Int {
    inner.radius + needed <= radius and are_ends_within(spine, inner.spine, needed)
  }
}

proof fn wide_enough(outer: Band, inner: Band) {
  require has_room(outer.spine, outer.radius, inner)
  claim outer.holds(inner)

  spare = outer.radius - inner.radius
  prove every needed: Int {
    if needed <= spare and are_ends_within(outer.spine, inner.spine, needed) {
      are_ends_within(outer.spine, inner.spine, spare)
    }
  } by {
    still_within(outer.spine, inner.spine, needed, spare)
  }

  prove every other: Segment {
    every distance: Int {
      if inner.comes_within(other, distance) { outer.comes_within(other, distance) }
    }
  } by {
    segments.spine_is_near(outer.spine, inner.spine, other, spare, distance + inner.radius)
  }
}

// Returns a band that holds all of these.
pub fn around(inner: [Band]) -> Band {
  require inner.size > 0
  claim every band in inner { result.holds(band) }

  // Any spine would do, but one between ends that are far apart gives a thin band.
  from = furthest_end(inner, inner[0].spine.from)
  spine = Segment { from, to: furthest_end(inner, from) }
  var radius: i128 = 0
  for band in inner { radius = max(radius, band.radius + reach(spine, band.spine)) }

  outer = Band { spine, radius }
  prove every band in inner { outer.holds(band) } by { wide_enough(outer, band) }
  outer
}

fn furthest_end(inner: [Band], from: Point) -> Point {
  var furthest = from, most: i128 = 0
  for band in inner {
    for end in [band.spine.from, band.spine.to] {
      gap = squared_distance(from, end)
      if gap > most { (furthest, most) = (end, gap) }
    }
  }

  furthest
}

// How far the segment strays from the spine, rounded up.
fn reach(spine: Segment, other: Segment) -> Int {
  claim are_ends_within(spine, other, result)

  (first, second) = (approaches.to_point(spine, other.from), approaches.to_point(spine, other.to))
  fractions.root_up(max(first.gap.ceiling, second.gap.ceiling))
}

// Nothing in the band is closer to the segment than this.
pub fn Band.least_gap_to_segment(self, other: Segment) -> Gap {
  claim every distance: Int {
    if @comes_within(other, distance) { result.ceiling <= distance * distance }
  }

  @less_radius(approaches.between(@spine, other).gap)
}

// The same for all that's in a box. This is a little looser, and much quicker.
pub fn Band.least_gap_to_box(self, box: Bounds) -> Gap {
  claim every other: Segment {
    every distance: Int {
      if box.holds(other.bounds()) and @comes_within(other, distance) {
        result.ceiling <= distance * distance
      }
    }
  }

  @less_radius(Gap { ceiling: squared_gap_to_box(@spine, box) })
}

fn Band.less_radius(self, to_spine: Gap) -> Gap {
  claim every distance: Int {
    if distance >= 0 and to_spine.ceiling <= (distance + @radius) * (distance + @radius) {
      result.ceiling <= distance * distance
    }
  }

  if @radius == 0 { return to_spine }

  least = max(fractions.root_up(to_spine.ceiling) - 1 - @radius, 0)
  Gap { ceiling: least * least }
}

// Measures how far the box is past the spine's ends, and how far to one side of it, as if the plane
// were turned to make the spine level. It rounds down.
fn squared_gap_to_box(spine: Segment, box: Bounds) -> i128 {
  claim result >= 0
  claim every other: Segment {
    every distance: Int {
      if box.holds(other.bounds()) and spine.comes_within(other, distance) {
        result <= distance * distance
      }
    }
  }

  squared_length = squared_distance(spine.from, spine.to)
  if squared_length == 0 { return 0 }

  (dx, dy) = (spine.to.x - spine.from.x, spine.to.y - spine.from.y)
  (least_dot, most_dot) = range_over(box, spine.from, dx, dy)
  (least_cross, most_cross) = range_over(box, spine.from, -dy, dx)
  along = max(max(least_dot - squared_length, -most_dot), 0)
  across = max(max(least_cross, -most_cross), 0)
  gap = square_over(along, squared_length) + square_over(across, squared_length)
  prove every other: Segment {
    every distance: Int {
      if box.holds(other.bounds()) and spine.comes_within(other, distance) {
        gap <= distance * distance
      }
    }
  } by {
    prove box.has(other.from) and box.has(other.to)
    prove spine.keeps_from(other, along, across)
    segments.turned_gap_is_least(spine, other, along, across, distance)
    prove gap * squared_length <= distance * distance * squared_length
  }

  gap
}

// The least and the most that `a * x + b * y` is in the box, with x and y measured from the origin.
fn range_over(box: Bounds, origin: Point, a: Int, b: Int) -> (i128, i128) {
  claim every point: Point {
    if box.has(point) {
      result.0 <= a * (point.x - origin.x) + b * (point.y - origin.y) <= result.1
    }
  }

  (left, right) = (i128(a) * (box.left - origin.x), i128(a) * (box.right - origin.x))
  (bottom, top) = (i128(b) * (box.bottom - origin.y), i128(b) * (box.top - origin.y))
  (min(left, right) + min(bottom, top), max(left, right) + max(bottom, top))
}

fn square_over(root: i128, divisor: i128) -> i128 {
  require divisor > 0
  claim result >= 0 and result * divisor <= root * root

  if root.checked_mul(root) is some(square) { return square / divisor }
  root.mul_div(root, divisor, :floor) else panic("the gap is within the world")
}
