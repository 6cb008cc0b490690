// Exact tests on straight segments. Nothing here divides or rounds.
part segment_proofs, segment_pair_proofs, segment_bound_proofs

import big
import ./plane { Bounds, Distance, Point }

// A segment includes its ends, which may be the same point.
pub data Segment { from: Point, to: Point }

pub fn Segment.bounds(self) -> Bounds { Bounds.around(@from, @to) }

// This is rounded toward the origin.
pub fn Segment.middle(self) -> Point {
  Point { x: (@from.x + @to.x) / 2, y: (@from.y + @to.y) / 2 }
}

// This is positive if the point is to the left of the segment, and 0 if it's in line with it.
pub fn Segment.cross(self, point: Point) -> i128 {
  i128(@to.x - @from.x) * (point.y - @from.y) - i128(@to.y - @from.y) * (point.x - @from.x)
}

// How far along the segment the point lies: 0 at its start, and its squared length at its end.
pub fn Segment.dot(self, point: Point) -> i128 {
  i128(@to.x - @from.x) * (point.x - @from.x) + i128(@to.y - @from.y) * (point.y - @from.y)
}

pub fn squared_distance(a: Point, b: Point) -> i128 {
  i128(b.x - a.x) * (b.x - a.x) + i128(b.y - a.y) * (b.y - a.y)
}

// Only very long segments and distances need the big integers.
fn is_square_at_most(root: i128, a: i128, b: i128) -> Bool {
  claim result == (root * root <= a * b)

  if root.checked_mul(root) is some(square) and a.checked_mul(b) is some(product) {
    return square <= product
  }

  big_root = big.Integer.from_i128(root)
  big_root.mul(big_root).compare(big.Integer.from_i128(a).mul(big.Integer.from_i128(b))) <= 0
}

// The spot that's `share / whole` of the way along a segment.
spec data Spot { share: Int, whole: Int }

// Whether the spot is on the segment and within the distance of the point. This is Pythagoras, with
// both sides multiplied by the square of `whole`.
spec fn Segment.reaches_at(self, spot: Spot, point: Point, distance: Int) -> Bool {
  gap_x = spot.whole * (point.x - @from.x) - spot.share * (@to.x - @from.x)
  gap_y = spot.whole * (point.y - @from.y) - spot.share * (@to.y - @from.y)
  0 <= spot.share <= spot.whole
    and spot.whole > 0
    and gap_x * gap_x + gap_y * gap_y <= distance * distance * spot.whole * spot.whole
}

spec fn Segment.box_reaches(self, point: Point, distance: Int) -> Bool {
  min(@from.x, @to.x) - distance <= point.x <= max(@from.x, @to.x) + distance
    and min(@from.y, @to.y) - distance <= point.y <= max(@from.y, @to.y) + distance
}

pub fn Segment.is_near_point(self, point: Point, distance: Distance) -> Bool {
  claim result == any spot: Spot { @reaches_at(spot, point, distance) }
  claim result == @nearest_is_within(point, distance)
  claim if result { @box_reaches(point, distance) }

  proof nearest_spot_decides(self, point, distance)
  proof near_point_is_by_box(self, point, distance)
  limit = i128(distance) * distance
  along = @dot(point)
  if along <= 0 { return squared_distance(@from, point) <= limit }

  squared_length = squared_distance(@from, @to)
  if along >= squared_length { return squared_distance(@to, point) <= limit }

  is_square_at_most(@cross(point), limit, squared_length)
}

// Whether the other segment's ends are strictly on opposite sides of this one's line.
pub fn Segment.separates(self, other: Segment) -> Bool {
  (first, second) = (@cross(other.from), @cross(other.to))
  first < 0 < second or second < 0 < first
}

// A spot on each of two segments. They're `ours / whole` and `theirs / whole` of the way along.
spec data Spots { ours: Int, theirs: Int, whole: Int }

// Whether the spots are on their segments and within the distance of each other.
spec fn Segment.reaches_between(self, other: Segment, spots: Spots, distance: Int) -> Bool {
  (ours, theirs, whole) = (spots.ours, spots.theirs, spots.whole)
  gap_x = whole * (other.from.x - @from.x)
    + theirs * (other.to.x - other.from.x)
    - ours * (@to.x - @from.x)
  gap_y = whole * (other.from.y - @from.y)
    + theirs * (other.to.y - other.from.y)
    - ours * (@to.y - @from.y)
  0 <= ours <= whole
    and 0 <= theirs <= whole
    and whole > 0
    and gap_x * gap_x + gap_y * gap_y <= distance * distance * whole * whole
}

// What it means for two segments to be near.
pub spec fn Segment.comes_within(self, other: Segment, distance: Int) -> Bool {
  opaque
  any spots: Spots { @reaches_between(other, spots, distance) }
}

// Segments that don't cross are closest at an end of one of them.
pub fn Segment.is_near(self, other: Segment, distance: Distance) -> Bool {
  claim result == @comes_within(other, distance)

  // Looking only at boxes that meet, once one is grown, loses no near segments.
  claim if result { @bounds().grown(distance).meets(other.bounds()) }

  proof crossing_boxes_meet(self, other)
  proof ends_and_crossing_decide(self, other, distance)
  @is_near_point(other.from, distance)
    or @is_near_point(other.to, distance)
    or other.is_near_point(@from, distance)
    or other.is_near_point(@to, distance)
    or (@separates(other) and other.separates(self))
}

spec fn Segment.passes_level(self, point: Point) -> Bool {
  (@from.y > point.y) != (@to.y > point.y)
}

// Whether the spot is level with the point, and to its right.
spec fn Segment.is_on_ray(self, spot: Spot, start: Point) -> Bool {
  spot.whole > 0
    and spot.share * (@to.y - @from.y) == spot.whole * (start.y - @from.y)
    and spot.share * (@to.x - @from.x) > spot.whole * (start.x - @from.x)
}

// Whether a ray from the point toward +x crosses the segment. An end that's level with the ray
// counts as below it, so a ray through a corner crosses an outline once or not at all.
pub fn Segment.crosses_ray(self, start: Point) -> Bool {
  claim result == (@passes_level(start) and any spot: Spot { @is_on_ray(spot, start) })
  claim if result { start.x < max(@from.x, @to.x) }
  claim if start.x < min(@from.x, @to.x) { result == @passes_level(start) }

  proof side_decides_ray(self, start)
  if @from.y <= start.y < @to.y { return @cross(start) > 0 }
  @to.y <= start.y < @from.y and @cross(start) < 0
}
