// A slow, plain model of the geometry, for small coordinates. It works out the nearest points as
// fractions, and calls none of the program's code.
import random
import ./plane { Point }
import ./shapes { Part, Points, Row, Shape }

pub type Spot = (Int, Int)

fn is_spot_near_line(spot: Spot, a: Spot, b: Spot, distance: Int) -> Bool {
  (dx, dy) = (b.0 - a.0, b.1 - a.1)

  // The nearest point is `share / whole` of the way from a to b.
  whole = max(dx * dx + dy * dy, 1)
  share = ((spot.0 - a.0) * dx + (spot.1 - a.1) * dy).clamp(0, whole)
  gap_x = a.0 * whole + share * dx - spot.0 * whole
  gap_y = a.1 * whole + share * dy - spot.1 * whole
  gap_x * gap_x + gap_y * gap_y <= distance * distance * whole * whole
}

// Solves a + s(b - a) = c + t(d - c) by Cramer's rule.
pub fn do_lines_cross(a: Spot, b: Spot, c: Spot, d: Spot) -> Bool {
  whole = (b.0 - a.0) * (d.1 - c.1) - (b.1 - a.1) * (d.0 - c.0)
  s = ((c.0 - a.0) * (d.1 - c.1) - (c.1 - a.1) * (d.0 - c.0)) * whole.sign()
  t = ((c.0 - a.0) * (b.1 - a.1) - (c.1 - a.1) * (b.0 - a.0)) * whole.sign()
  whole != 0 and 0 <= s <= whole.abs() and 0 <= t <= whole.abs()
}

pub fn are_lines_near(a: Spot, b: Spot, c: Spot, d: Spot, distance: Int) -> Bool {
  do_lines_cross(a, b, c, d)
    or [a, b].any(spot => is_spot_near_line(spot, c, d, distance))
    or [c, d].any(spot => is_spot_near_line(spot, a, b, distance))
}

fn spots(points: [Point]) -> List<Spot> { points.map(point => (Int(point.x), Int(point.y))) }

fn ring_lines(ring: [Spot]) -> List<(Spot, Spot)> {
  List.filled_by(ring.size, i => (ring[i], ring[(i + 1) % ring.size]))
}

pub fn lines(part: Part) -> List<(Spot, Spot)> {
  match part {
    :line(points) => {
      path = spots(points)
      List.filled_by(path.size, i => (path[max(i - 1, 0)], path[i]))
    }
    :area(rings) => rings.flat_map(ring => ring_lines(spots(ring)))
  }
}

// Counts crossings on the way to a far spot, at a slope that passes through no other small spot.
pub fn is_inside(spot: Spot, part: Part) -> Bool {
  far = (spot.0 + 1, spot.1 + 100_003)
  part is :area(_) and lines(part).count(((a, b)) => do_lines_cross(spot, far, a, b)) % 2 == 1
}

fn are_parts_near(one: Part, other: Part, distance: Int) -> Bool {
  (ours, theirs) = (lines(one), lines(other))
  ours.any(((a, b)) => theirs.any(((c, d)) => are_lines_near(a, b, c, d, distance)))
    or ours.any(((a, _)) => is_inside(a, other))
    or theirs.any(((c, _)) => is_inside(c, one))
}

pub fn are_shapes_near(one: Shape, other: Shape, distance: Int) -> Bool {
  one.parts.any(ours => other.parts.any(theirs => are_parts_near(ours, theirs, distance)))
}

// The points are all within `size` of the center, each way.
fn random_points(edit rng: random.Rng, center: Spot, size: Int, count: Int) -> Points {
  var points = List<Point>()
  for _ in 0..count {
    x = center.0 + rng.between(-size, size)
    y = center.1 + rng.between(-size, size)
    points.push(Point { x, y })
  }

  points
}

// Makes a shape of any kind, which may well cross itself, within `spread` of the origin. Most are
// small, and a few are as large as the spread.
pub fn random_shape(edit rng: random.Rng, spread: Int, max_points: Int = 5) -> Shape {
  var parts = List<Part>()
  is_line = rng.chance(0.4)
  for _ in 0..if rng.chance(0.2) { 3 } else { 1 } {
    center = (rng.between(-spread, spread), rng.between(-spread, spread))
    size = if rng.chance(0.15) { spread } else { rng.below(5) }
    count = rng.between(1, max_points)
    points = random_points(edit rng, center, size, count)
    if is_line {
      parts.push(:line(points))
    } else if rng.chance(0.5) {
      parts.push(:area([points]))
    } else {
      parts.push(:area([points, random_points(edit rng, center, size, 3)]))
    }
  }

  Shape { parts }
}

// The ids are distinct, of both signs and out of order.
pub fn random_rows(edit rng: random.Rng, count: Int, spread: Int) -> List<Row> {
  var ids = List.filled_by(count, i => 7 * i - 20), rows = List<Row>()
  rng.shuffle(edit ids)
  for id in ids { rows.push(Row { id, shape: random_shape(edit rng, spread) }) }
  rows
}

pub fn random_dots(edit rng: random.Rng, count: Int) -> List<Row> {
  var rows = List<Row>()
  for id in 1..=count {
    rows.push(Row { id, shape: Shape { parts: [:line(random_points(edit rng, (9, 9), 6, 1))] } })
  }

  rows
}

fn points_text(points: [Point], scale: Int) -> Text {
  "({points.map(point => "{point.x * scale} {point.y * scale}").join(", ")})"
}

// Repeats points, so that lines and rings have as many as WKT asks for.
fn part_text(part: Part, scale: Int) -> Text {
  match part {
    :line(points) => points_text(points + [points[points.size - 1]], scale)
    :area(rings) => "({rings.map(ring => points_text(ring + [ring[0]; 3], scale)).join(", ")})"
  }
}

pub fn input_text(rows: [Row], scale: Int = 1) -> Text {
  var text = ""
  for row in rows {
    kind = if row.shape.parts[0] is :line(_) { "MULTILINESTRING" } else { "MULTIPOLYGON" }
    parts = row.shape.parts.map(part => part_text(part, scale))
    text.add("{row.id} {kind} ({parts.join(", ")})\n")
  }

  text
}

// Compares every building with every road, and returns the ids of those that are near, in order.
pub fn near_pairs(roads: [Row], buildings: [Row], distance: Int) -> List<(Int, Int)> {
  var pairs = List<(Int, Int)>()
  for building in buildings {
    for road in roads {
      if are_shapes_near(road.shape, building.shape, distance) {
        pairs.push((building.id, road.id))
      }
    }
  }

  pairs.sorted()
}

pub fn report(roads: [Row], buildings: [Row], distance: Int) -> Text {
  pairs = near_pairs(roads, buildings, distance)
  var text = "status,building,road\n"
  for id in buildings.map(building => building.id).sorted() {
    near = pairs.filter(pair => pair.0 == id)
    for (_, road) in near { text.add("near,{id},{road}\n") }
    if near.is_empty() { text.add("unaffected,{id},\n") }
  }

  text
}
