import io
import random
import system { FakeDisk }
import ./budget { default_budget }
import ./model
import ./shapes { Part, Row }
import ./tables

fn square(low: Int, high: Int) -> Points {
  [(low, low), (high, low), (high, high), (low, high)].map(((x, y)) => Point { x, y })
}

fn outline(parts: List<Part>) -> Outline { Outline.new(Shape { parts }) }
fn dot(x: Int, y: Int) -> Outline { outline([:line([Point { x, y }])]) }

test "a shape inside an area is at distance 0 from it" {
  (outer, inner) = (outline([:area([square(0, 100)])]), outline([:area([square(40, 60)])]))
  expect outer.is_near(inner, 0) and inner.is_near(outer, 0)
}

test "a shape in a courtyard is measured to the courtyard's walls" {
  building = outline([:area([square(0, 100), square(20, 80)])])
  expect building.is_near(dot(50, 50), 30) and not building.is_near(dot(50, 50), 29)
  expect building.is_near(dot(10, 20), 0)
}

test "a line that closes on itself covers no ground" {
  ring_road = outline([:line(square(0, 100) + [Point { x: 0, y: 0 }])])
  expect not ring_road.is_near(dot(50, 50), 49)
}

test "parts that overlap don't cancel each other" {
  expect outline([:area([square(0, 100)]), :area([square(20, 80)])]).is_near(dot(50, 50), 0)
}

test "every stretch of a long road is found" {
  road = outline([:line(List.filled_by(1000, i => Point { x: 10 * i, y: 0 }))])
  for i in 0..999 {
    expect road.is_near(dot(10 * i + 5, 3), 3) and not road.is_near(dot(10 * i + 5, 3), 2)
  }
}

test "outlines agree with the model" (seed: u32) {
  var rng = random.new(seed)
  for max_points in [3, 3, 5, 5, 5, 12, 90] {
    // Two shapes together may have both lines and areas.
    parts = model.random_shape(edit rng, 12, max_points).parts
    one = Shape {
      parts: if rng.chance(0.3) { parts + model.random_shape(edit rng, 12).parts } else { parts },
    }

    other = model.random_shape(edit rng, 12)
    for distance in [0, 1, 5] {
      expected = model.are_shapes_near(one, other, distance)
      expect Outline.new(one).is_near(Outline.new(other), distance) == expected
      expect Outline.new(other).is_near(Outline.new(one), distance) == expected
    }
  }
}

type Pieces = dots | lines | areas | holes

fn shape_of(kind: Pieces, corners: [Point]) -> Shape {
  paths: List<Points> = corners.map(at => [at, Point { x: at.x + 1, y: at.y + 1 }])
  match kind {
    :dots => Shape { parts: corners.map(at => Part.line([at])) }
    :lines => Shape { parts: paths.map(path => Part.line(path)) }
    :areas => Shape { parts: paths.map(path => Part.area([path])) }
    :holes => Shape { parts: [:area(paths)] }
  }
}

// A search has to look inside each of the tree's boxes that it meets.
test "a loaded shape's tree rules out most of its pieces, in whatever order they came" (seed: u32)
    with Fs, Disk, FileInfo, FileControl = FakeDisk.new() {
  var rng = random.new(seed)
  step = Int(10).pow(1 + rng.below(15))
  (left, bottom) = (rng.between(-40 * step, step), rng.between(-40 * step, step))
  var corners =
    List.filled_by(900, i => Point { x: left + i % 30 * step, y: bottom + i / 30 * step })

  rng.shuffle(edit corners)
  io.save("input", model.input_text([Row { id: 1, shape: shape_of(each(Pieces.all), corners) }]))
  _ = tables.save_input("table", default_budget)
  loaded = tables.open_checked("table") else panic("it was just saved")
  tree = Outline.new(loaded.row_at(0).shape).levels
  boxes_met = corners.sum(at => tree.sum(level => level.count(box => box.has(at))))
  expect boxes_met <= 4 * tree.size * corners.size
}
