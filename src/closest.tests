import random
import ./model
import ./plane { Point }
import ./shapes { Part }

fn dot(x: Int, y: Int) -> Shape { Shape { parts: [path([(x, y)])] } }
fn path(points: [(Int, Int)]) -> Part { :line(points.map(((x, y)) => Point { x, y })) }

test "of equally close edges, the first is the closest" {
  searched = each(Role.all)
  var road = Tree.new(Shape { parts: [path(List.filled_by(1000, i => (10 * min(i, 999 - i), 0)))] })
  for i in 0..499 {
    var building = Tree.new(dot(10 * i + 5, 3))
    expect find(edit road, edit building, searched, 3 + i % 2 * 1_000_000)?.edge == i
    expect find(edit road, edit building, searched, 2) is none
  }
}

test "only the closest points to the first spot decide the side" {
  (x, expected) = each((29, approaches.Side.right), (30, :both), (31, :left))
  var road = Tree.new(Shape { parts: [path([(0, 0), (100, 0)])] })
  var building = Tree.new(Shape { parts: [path([(30, 7), (60, 7)]), path([(x, -7)])] })
  expect find(edit road, edit building, each(Role.all), 7)?.approach.side == expected
}

// Makes a line that slants, is straight or rough, and may go over the same ground several times.
fn random_track(edit rng: random.Rng) -> Shape {
  (dx, dy, roughness) = (rng.between(-3, 3), rng.between(-3, 3), rng.below(3))
  var points = List<(Int, Int)>()
  for i in -rng.between(1, 20)..20 { points.push((dx * i + rng.between(0, roughness), dy * i)) }
  for _ in 0..rng.below(3) {
    points += if rng.chance(0.5) { points.reversed() } else { copy points }
  }

  Shape { parts: [path(points)] }
}

fn random_track_or_shape(edit rng: random.Rng) -> Shape {
  if rng.chance(0.4) { return random_track(edit rng) }
  model.random_shape(edit rng, 30, [1, 3, 12, 90][rng.below(4)])
}

test "the search finds what comparing every two edges does" (seed: u32) {
  var rng = random.new(seed)
  expect_closest(random_track_or_shape(edit rng), random_track_or_shape(edit rng), 1000)
}

// Makes a smooth line of short steps, which is straight or turns steadily. Two that are scaled
// alike often have spots that are equally close, or nearly so.
fn random_curve(edit rng: random.Rng, scale: Int) -> Shape {
  var x = rng.between(-200, 200), y = rng.between(-200, 200), points = List<(Int, Int)>()
  (heading, turn) = (F64(rng.below(8)) * 0.785, F64(rng.between(-2, 2)) * 0.04)
  for step in 0..rng.between(2, 90) {
    points.push((x * scale, y * scale))
    angle = heading + turn * F64(step)
    x += (5.0 * angle.cos()).round().to_int_clamped(-5, 5)
    y += (5.0 * angle.sin()).round().to_int_clamped(-5, 5)
  }

  Shape { parts: [path(points)] }
}

test "so it does for two smooth lines, whichever is searched and at any scale" (seed: u32) {
  var rng = random.new(seed)
  scale = [1, 1, 1_000_003, plane.max_coordinate / 2000][rng.below(4)]
  expect_closest(random_curve(edit rng, scale), random_curve(edit rng, scale), 2000 * scale)
}

// Searches each shape in turn.
fn expect_closest(road_shape: Shape, building_shape: Shape, limit: Distance) {
  var road = Tree.new(road_shape), building = Tree.new(building_shape), expected: Closest? = none
  for edge, ours in road.outline.edges {
    for theirs in building.outline.edges {
      found = Closest { edge, approach: approaches.between(ours.segment, theirs.segment) }
      expected = (expected else found).merged(found)
    }
  }

  best = expected else panic("an outline has an edge")
  for searched in Role.all {
    found = find(edit road, edit building, searched, limit) else panic("they're within the limit")
    expect found.approach.gap.compare(best.approach.gap) == 0 and found.edge == best.edge
    expect found.approach.share.compare(best.approach.share) == 0
    expect found.approach.side == best.approach.side
  }
}
