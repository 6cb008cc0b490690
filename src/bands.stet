// A band is all that's within some radius of a segment. It fits a slanting run of edges far more
// closely than an upright box does.
import ./approaches { Gap }
import ./fractions
import ./plane { Point }
import ./segments { Segment, squared_distance }

pub data Band { spine: Segment, radius: i128 = 0 } where radius >= 0

// Whether the segment's distance from the band is at most this.
pub spec fn Band.comes_within(self, other: Segment, distance: Int) -> Bool {
  distance >= 0 and @spine.comes_within(other, distance + @radius)
}

// Whether it's at least as near to everything as the inner band is.
pub spec fn Band.holds(self, inner: Band) -> Bool {
  every other: Segment {
    every distance: Int {
      if inner.comes_within(other, distance) { @comes_within(other, distance) }
    }
  }
}

spec fn are_ends_within(spine: Segment, other: Segment, radius: Int) -> Bool {
  opaque
  radius >= 0
    and spine.nearest_is_within(other.from, radius)
    and spine.nearest_is_within(other.to, radius)
}

proof fn still_within(spine: Segment, other: Segment, radius: Int, wider: Int) {
  claim if radius <= wider and are_ends_within(spine, other, radius) {
    are_ends_within(spine, other, wider)
  }

  // The same goes for each end.
  if 0 <= radius <= wider {
    segments.nearness_grows(spine, other.from, radius, wider)
    segments.nearness_grows(spine, other.to, radius, wider)
  }
}

spec fn has_room(spine: Segment, radius: Int, inner: Band) -> Bool {
  any needed: Int {
    inner.radius + needed <= radius and are_ends_within(spine, inner.spine, needed)
  }
}

proof fn wide_enough(outer: Band, inner: Band) {
  require has_room(outer.spine, outer.radius, inner)
  claim outer.holds(inner)

  spare = outer.radius - inner.radius
  prove every needed: Int {
    if needed <= spare and are_ends_within(outer.spine, inner.spine, needed) {
      are_ends_within(outer.spine, inner.spine, spare)
    }
  } by {
    still_within(outer.spine, inner.spine, needed, spare)
  }

  prove every other: Segment {
    every distance: Int {
      if inner.comes_within(other, distance) { outer.comes_within(other, distance) }
    }
  } by {
    segments.spine_is_near(outer.spine, inner.spine, other, spare, distance + inner.radius)
  }
}

// Returns a band that holds all of these.
pub fn around(inner: [Band]) -> Band {
  require inner.size > 0
  claim every band in inner { result.holds(band) }

  // Any spine would do, but one between ends that are far apart gives a thin band.
  from = furthest_end(inner, inner[0].spine.from)
  spine = Segment { from, to: furthest_end(inner, from) }
  var radius: i128 = 0
  for band in inner { radius = max(radius, band.radius + reach(spine, band.spine)) }

  outer = Band { spine, radius }
  prove every band in inner { outer.holds(band) } by { wide_enough(outer, band) }
  outer
}

fn furthest_end(inner: [Band], from: Point) -> Point {
  var furthest = from, most: i128 = 0
  for band in inner {
    for end in [band.spine.from, band.spine.to] {
      gap = squared_distance(from, end)
      if gap > most { (furthest, most) = (end, gap) }
    }
  }

  furthest
}

// How far the segment strays from the spine, rounded up.
fn reach(spine: Segment, other: Segment) -> Int {
  claim are_ends_within(spine, other, result)

  (first, second) = (approaches.to_point(spine, other.from), approaches.to_point(spine, other.to))
  fractions.root_up(max(first.gap.ceiling, second.gap.ceiling))
}

// Nothing in the band is closer to the segment than this.
pub fn Band.least_gap(self, other: Segment) -> Gap {
  claim every distance: Int {
    if @comes_within(other, distance) { result.ceiling <= distance * distance }
  }

  to_spine = approaches.between(@spine, other).gap
  if @radius == 0 { return to_spine }

  least = max(fractions.root_up(to_spine.ceiling) - 1 - @radius, 0)
  Gap { ceiling: least * least }
}
