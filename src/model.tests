// A slow, plain model of the geometry, for small coordinates. It works out the nearest points as
// fractions, and calls none of the program's code.

pub type Spot = (Int, Int)

fn is_spot_near_line(spot: Spot, a: Spot, b: Spot, distance: Int) -> Bool {
  (dx, dy) = (b.0 - a.0, b.1 - a.1)

  // The nearest point is `share / whole` of the way from a to b.
  whole = max(dx * dx + dy * dy, 1)
  share = ((spot.0 - a.0) * dx + (spot.1 - a.1) * dy).clamp(0, whole)
  gap_x = a.0 * whole + share * dx - spot.0 * whole
  gap_y = a.1 * whole + share * dy - spot.1 * whole
  gap_x * gap_x + gap_y * gap_y <= distance * distance * whole * whole
}

// Solves a + s(b - a) = c + t(d - c) by Cramer's rule.
fn do_lines_cross(a: Spot, b: Spot, c: Spot, d: Spot) -> Bool {
  whole = (b.0 - a.0) * (d.1 - c.1) - (b.1 - a.1) * (d.0 - c.0)
  s = ((c.0 - a.0) * (d.1 - c.1) - (c.1 - a.1) * (d.0 - c.0)) * whole.sign()
  t = ((c.0 - a.0) * (b.1 - a.1) - (c.1 - a.1) * (b.0 - a.0)) * whole.sign()
  whole != 0 and 0 <= s <= whole.abs() and 0 <= t <= whole.abs()
}

pub fn are_lines_near(a: Spot, b: Spot, c: Spot, d: Spot, distance: Int) -> Bool {
  do_lines_cross(a, b, c, d)
    or [a, b].any(spot => is_spot_near_line(spot, c, d, distance))
    or [c, d].any(spot => is_spot_near_line(spot, a, b, distance))
}
