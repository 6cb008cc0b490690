// A band is all that's within some radius of a segment. It fits a slanting run of edges far more
// closely than an upright box does.
import ./approaches { Gap }
import ./fractions
import ./plane { Point }
import ./segments { Segment, squared_distance }

pub data Band { spine: Segment, radius: i128 = 0 } where radius >= 0

// Returns a band that holds all of these.
pub fn around(inner: [Band]) -> Band {
  require inner.size > 0

  // Any spine would do, but one between ends that are far apart gives a thin band.
  from = furthest_end(inner, inner[0].spine.from)
  spine = Segment { from, to: furthest_end(inner, from) }
  var radius: i128 = 0
  for band in inner { radius = max(radius, band.radius + reach(spine, band.spine)) }
  Band { spine, radius }
}

fn furthest_end(inner: [Band], from: Point) -> Point {
  var furthest = from, most: i128 = 0
  for band in inner {
    for end in [band.spine.from, band.spine.to] {
      gap = squared_distance(from, end)
      if gap > most { (furthest, most) = (end, gap) }
    }
  }

  furthest
}

// How far the segment strays from the spine, rounded up.
fn reach(spine: Segment, other: Segment) -> Int {
  (first, second) = (approaches.to_point(spine, other.from), approaches.to_point(spine, other.to))
  fractions.root_up(max(first.gap.ceiling, second.gap.ceiling))
}

// Nothing in the band is closer to the segment than this.
pub fn Band.least_gap(self, other: Segment) -> Gap {
  to_spine = approaches.between(@spine, other).gap
  if @radius == 0 { return to_spine }

  least = max(fractions.root_up(to_spine.ceiling) - 1 - @radius, 0)
  Gap { ceiling: least * least }
}
