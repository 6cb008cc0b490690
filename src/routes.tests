import random
import ./model
import ./plane { Point, max_coordinate }
import ./schedule_model { Reading }
import ./shapes { Part }
import ./wkt

// It has to be the same whichever shape is searched.
fn reading(road: Shape, building: Shape) -> Reading {
  var route = Route.new(road), tree = Tree.new(building)
  found = route.measure(edit tree, :road, max_coordinate) else panic("it's near")
  expect route.measure(edit tree, :building, max_coordinate) == found
  Reading {
    chainage: found.place?.chainage,
    side: found.place?.side.name else "",
    distance: found.distance,
  }
}

// The chainage, side and distance.
fn measured(road: Str, building: Str) -> Text {
  found = reading(wkt.parse_row("1 {road}").shape, wkt.parse_row("2 {building}").shape)
  chainage = found.chainage else return "{found.distance}"
  "{chainage} {found.side} {found.distance}"
}

test "a bend has its buildings on the outside, wherever they are from the piece before" {
  expect measured("LINESTRING (0 0, 100 0, 100 0, 20 60)", "POINT (110 3)") == "100 right 11"
  expect measured("LINESTRING (0 0, 100 0, 20 -60)", "POINT (110 -3)") == "100 left 11"
}

test "a road that turns straight back has no bend" {
  (y, expected) = each((3, "100 left 5"), (-3, "100 right 5"), (0, "100 both 4"))
  expect measured("LINESTRING (0 0, 100 0, 50 0)", "POINT (104 {y})") == expected
}

test "a road that ends where it began has no bend at its start" {
  expect measured("LINESTRING (0 0, 0 0, 90 0, 90 9, 0 0)", "POINT (-4 3)") == "0 left 5"
}

test "a road is at 0 where it starts inside a building, and otherwise where it first meets it" {
  house = "POLYGON ((0 0, 90 0, 90 90, 0 90, 0 0), (40 40, 60 40, 60 60, 40 60, 40 40))"
  expect measured("LINESTRING (5 5, {each(9, 200)} 5)", house) == "0 both 0"
  expect measured("LINESTRING (-7 5, 200 5)", house) == "7 both 0"
  expect measured("LINESTRING (50 50, 50 70)", house) == "10 both 0"
  expect measured("LINESTRING (50 50, 50 57)", house) == "7 both 3"
}

test "each piece is rounded by itself" {
  expect measured("LINESTRING (0 0, 1 1, 2 2, 3 3, 3 50)", "POINT (5 23)") == "23 right 2"
}

test "only one line with some length has chainage" {
  expect measured("MULTILINESTRING ((0 0, 9 0))", "POINT (3 4)") == "3 left 4"
  road = each(
    "POINT (0 0)",
    "LINESTRING (0 0, 0 0)",
    "MULTILINESTRING ((-9 0, 0 0), (0 0, 0 0))",
    "POLYGON ((0 0, -9 0, 0 -9, 0 0))",
  )
  expect measured(road, "POINT (3 4)") == "5"
}

fn scaled(shape: Shape, scale: Int) -> Shape {
  wkt.parse_row(model.input_text([shapes.Row { id: 1, shape }], scale).trim()).shape
}

test "measures agree with the model at any scale" (seed: u32) {
  var rng = random.new(seed)
  road = if rng.chance(0.8) {
    schedule_model.random_road(edit rng, [3, 6, 20][rng.below(3)])
  } else {
    model.random_shape(edit rng, 6)
  }

  // Dots on a small grid are often equally close.
  var dots = List<Part>()
  for _ in 0..3 {
    dots.push(:line([Point { x: rng.between(-4, 4), y: rng.between(-4, 4) }]))
  }

  for building in [model.random_shape(edit rng, 6), Shape { parts: dots }] {
    scale = [1, 1, 1_000_003, max_coordinate / 48][rng.below(4)]
    expect reading(scaled(road, scale), scaled(building, scale))
      == schedule_model.measure(road, building, scale)
  }
}
