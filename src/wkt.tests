fn points(spots: [(Int, Int)]) -> Points { spots.map(((x, y)) => Point { x, y }) }
fn parts(text: Str) -> List<Part> { parse_row("1 {text}").shape.parts }

fn problem(line: Str) -> Text {
  _ = parse_row(line) catch e { return "{e.column}: {e.message}" }
  "accepted"
}

test "each kind of shape is read" {
  (dot, line) = (Part.line(points([(1, -2)])), Part.line(points([(0, 0), (3, 4)])))
  ring = points([(0, 0), (9, 0), (0, 9), (0, 0)])
  ring_text = "(0 0, 9 0, 0 9, 0 0)"
  expect parse_row(" -7\tpoint( +1  -2 ) ") == Row { id: -7, shape: Shape { parts: [dot] } }
  expect parts("LINESTRING (0 0,3 4)") == [line]
  expect parts("POLYGON ({ring_text}, {ring_text})") == [:area([ring, ring])]
  expect parts("MULTIPOINT (1 -2, (1 -2))") == [dot, dot]
  expect parts("MULTILINESTRING ((0 0, 3 4), (0 0, 3 4))") == [line, line]
  expect parts("MULTIPOLYGON (({ring_text}), ({ring_text}))") == [:area([ring]), :area([ring])]
}

test "a coordinate has to be a whole number in range" {
  expect problem("1 POINT (-1000000000000000000 1000000000000000000)") == "accepted"
  number = each("1.5", "1e3", "1-2", "1000000000000000001", "99999999999999999999", "x")
  expect problem("1 POINT ({number} 0)") == "10: expected a whole number from -10^18 to 10^18"
}

test "a mistake is reported with its column" {
  expect problem("POINT (0 0)") == "1: expected an id, which is a whole number of at most 64 bits"
  expect problem("1 CIRCLE (0 0)")
    == "3: expected POINT, LINESTRING, POLYGON or a MULTI form of one"
  expect problem("1 LINESTRING (0 0)") == "14: a line needs at least 2 points"
  expect problem("1 POLYGON ((0 0, 9 0, 9 9, 0 9))")
    == "12: a ring needs at least 4 points, and has to end where it starts"
  expect problem("1 POINT EMPTY").starts_with("9: ")
  expect problem("1 POINT (0 0 0)").starts_with("14: ")
  expect problem("1 POINT (0 0) 2").starts_with("15: ")
}

const sample = "12 MULTIPOLYGON (((0 0, 9 0, 0 9, 0 0), (1 1, 2 1, 1 2, 1 1)))"

test "a line that's cut short is refused" {
  expect problem(sample.first_bytes(each(0..sample.size))) != "accepted"
}

test "damaged text never panics" (position: u8, inserted: Text) {
  at = Int(position) % sample.size
  _ = problem("{sample[..at]}{inserted}{sample[at + 1..]}")
}
