// A slow, plain model of the schedule, for small coordinates. It works out each spot and closest
// point as a pair of fractions, and calls none of the program's code.
import big
import random
import ./model { Spot }
import ./plane { Point }
import ./shapes { Row, Shape }

// A point is (x / whole, y / whole).
data Exact { x: i128, y: i128, whole: i128 }

// This is always in its lowest terms, so `==` compares values.
data Ratio { top: i128, bottom: i128 }

fn ratio(top: i128, bottom: i128) -> Ratio {
  var a = top.abs(), b = bottom.abs()
  while b != 0 { (a, b) = (b, a % b) }
  Ratio { top: top / a * bottom.sign(), bottom: bottom.abs() / a }
}

fn Ratio.is_below(self, other: Ratio) -> Bool { @top * other.bottom < other.top * @bottom }

fn exact(spot: Spot) -> Exact { Exact { x: spot.0, y: spot.1, whole: 1 } }

fn along(a: Spot, b: Spot, share: Ratio) -> Exact {
  Exact {
    x: a.0 * share.bottom + (b.0 - a.0) * share.top,
    y: a.1 * share.bottom + (b.1 - a.1) * share.top,
    whole: share.bottom,
  }
}

fn squared_gap(p: Exact, q: Exact) -> Ratio {
  (dx, dy) = (p.x * q.whole - q.x * p.whole, p.y * q.whole - q.y * p.whole)
  ratio(dx * dx + dy * dy, p.whole * q.whole * p.whole * q.whole)
}

// How far from a to b their closest point to p is.
fn closest_share(a: Spot, b: Spot, p: Exact) -> Ratio {
  (dx, dy) = (b.0 - a.0, b.1 - a.1)
  whole = p.whole * max(dx * dx + dy * dy, 1)
  ratio(((p.x - a.0 * p.whole) * dx + (p.y - a.1 * p.whole) * dy).clamp(0, whole), whole)
}

// This is 1 if p is left of the line from a to b, and -1 if it's right.
fn turn(a: Spot, b: Spot, p: Exact) -> i128 {
  ((b.0 - a.0) * (p.y - a.1 * p.whole) - (b.1 - a.1) * (p.x - a.0 * p.whole)).sign()
}

// A spot on the road, which is `share` of the way along a piece, and the closest point of an edge.
data Sight { piece: Int, share: Ratio, point: Exact, gap: Ratio }

// A piece's first closest spot is one of its ends, or faces a corner, or is on an edge.
fn sights(pieces: [(Spot, Spot)], edges: [(Spot, Spot)]) -> List<Sight> {
  var found = List<Sight>()
  for piece, (a, b) in pieces {
    var shares: List<Ratio> = [ratio(0, 1), ratio(1, 1)]
    for (c, d) in edges {
      for corner in [c, d] { shares.push_unique(closest_share(a, b, exact(corner))) }
      if model.do_lines_cross(a, b, c, d) {
        top = (c.0 - a.0) * (d.1 - c.1) - (c.1 - a.1) * (d.0 - c.0)
        shares.push_unique(ratio(top, (b.0 - a.0) * (d.1 - c.1) - (b.1 - a.1) * (d.0 - c.0)))
      }
    }

    shares.sort_with((first, second) => first.is_below(second))
    for share in shares {
      spot = along(a, b, share)
      for (c, d) in edges {
        point = along(c, d, closest_share(c, d, spot))
        found.push(Sight { piece, share, point, gap: squared_gap(spot, point) })
      }
    }
  }

  found
}

// The least whole number that's at least `factor` times the length with this square, or if
// `is_strict`, more than that.
fn first_past(square: Ratio, factor: Int, is_strict: Bool) -> Int {
  target = big.Integer.from_i128(square.top).mul_int(factor).mul_int(factor)
  var low = 0, high = Int.max_value()
  while low < high {
    middle = low + (high - low) / 2
    order = big.Integer.from_i128(square.bottom).mul_int(middle).mul_int(middle).compare(target)
    if order >= Int(is_strict) { high = middle } else { low = middle + 1 }
  }

  low
}

// A length rounds to n if twice it is at least 2n - 1, and less than 2n + 1.
fn rounded_length(from: Spot, to: Exact, scale: Int) -> i128 {
  first_past(squared_gap(exact(from), to), 2 * scale, true) / 2
}

pub data Reading { chainage: i128?, side: Text, distance: Int }

// Measures the shapes as they'd be if every coordinate were multiplied by `scale`.
pub fn measure(road: Shape, building: Shape, scale: Int = 1) -> Reading {
  lines = road.parts.flat_map(part => model.lines(part))
  has_chainage = road.parts is [:line(_)] and lines.any(((a, b)) => a != b)
  pieces = lines.filter(((a, b)) => a != b or not has_chainage)
  seen = sights(pieces, building.parts.flat_map(part => model.lines(part)))
  var best = seen[0]
  for sight in seen {
    if sight.gap.is_below(best.gap) { best = sight }
  }

  is_touching = model.are_shapes_near(road, building, 0)
  distance = if is_touching { 0 } else { first_past(best.gap, scale, false) }
  if not has_chainage { return Reading { chainage: none, side: "", distance } }
  if building.parts.any(part => model.is_inside(pieces[0].0, part)) {
    return Reading { chainage: i128(0), side: "both", distance }
  }

  (a, b) = pieces[best.piece]
  chainage = pieces[..best.piece].sum(((from, to)) => rounded_length(from, exact(to), scale))
    + rounded_length(a, along(a, b, best.share), scale)
  side = if is_touching { "both" } else { side_from(best, pieces, seen) }
  Reading { chainage, side, distance }
}

fn side_from(best: Sight, pieces: [(Spot, Spot)], seen: [Sight]) -> Str {
  (a, b) = pieces[best.piece]
  if best.share == ratio(1, 1) and pieces.get(best.piece + 1) is some((_, next)) {
    if turn(a, b, exact(next)) > 0 { return "right" }
    if turn(a, b, exact(next)) < 0 { return "left" }
  }

  closest = seen.filter(s => (s.piece, s.share, s.gap) == (best.piece, best.share, best.gap))
  if closest.all(sight => turn(a, b, sight.point) > 0) { return "left" }
  if closest.all(sight => turn(a, b, sight.point) < 0) { "right" } else { "both" }
}

data Entry { road: Int, building: Int, reading: Reading }

fn entries(roads: [Row], buildings: [Row], distance: Int, scale: Int) -> List<Entry> {
  var found = List<Entry>()
  for road in roads {
    for building in buildings {
      if model.are_shapes_near(road.shape, building.shape, distance) {
        reading = measure(road.shape, building.shape, scale)
        found.push(Entry { road: road.id, building: building.id, reading })
      }
    }
  }

  found.sorted_by(entry => (entry.road, entry.reading.chainage else 0, entry.building))
}

fn field(chainage: i128?) -> Text { chainage.map(number => "{number}") else "" }

pub fn schedule(roads: [Row], buildings: [Row], distance: Int, scale: Int) -> Text {
  var text = "road,chainage,side,distance,building\n"
  for Entry { road, building, reading } in entries(roads, buildings, distance, scale) {
    text.add("{road},{field(reading.chainage)},{reading.side},{reading.distance},{building}\n")
  }

  text
}

pub fn stretches(roads: [Row], buildings: [Row], distance: Int, gap: Int, scale: Int) -> Text {
  var text = "road,side,from,to,buildings,nearest\n"
  for of_road in entries(roads, buildings, distance, scale).chunks_by(entry => entry.road) {
    readings = of_road.map(entry => entry.reading)
    for side in if readings[0].chainage is none { [""].list() } else { ["left", "right"].list() } {
      var rest = readings.filter(reading => reading.side == side or reading.side == "both")
      while not rest.is_empty() {
        var count = 1
        while count < rest.size and is_within(rest[count - 1], rest[count], gap) { count += 1 }

        span = "{field(rest[0].chainage)},{field(rest[count - 1].chainage)}"
        nearest = rest[..count].map(reading => reading.distance).sorted()[0]
        text.add("{of_road[0].road},{side},{span},{count},{nearest}\n")
        rest = rest.split_off(count)
      }
    }
  }

  text
}

fn is_within(before: Reading, after: Reading, gap: Int) -> Bool {
  (some(from), some(to)) = (before.chainage, after.chainage) else return true
  to <= from + gap
}

// Makes a line of short steps within 12 of the origin. It often stops, goes straight on, turns back
// or meets itself, so that spots tie.
pub fn random_road(edit rng: random.Rng, max_points: Int) -> Shape {
  var at = Point { x: rng.between(-3, 3), y: rng.between(-3, 3) }, points: List<Point> = [at]
  reach = rng.between(1, 4)
  for _ in 0..rng.below(max_points) {
    x = (at.x + 2 * rng.between(-reach, reach)).clamp(-12, 12)
    at = Point { x, y: (at.y + 2 * rng.between(-reach, reach) * rng.below(2)).clamp(-12, 12) }
    points.push(at)
  }

  Shape { parts: [:line(points)] }
}
