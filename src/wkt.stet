// Reads a line of input: an id, and then a shape in well-known text (WKT).
import scan { Scanner }
import ./plane { Coordinate, Point }
import ./shapes { Part, Parts, Points, Row, Shape }

const letters = ascii_set_where(c => c is 'a'..='z' | 'A'..='Z')

// A number runs to the next space or punctuation, so that 1.5 and 1-2 aren't taken for two.
const number_bytes = ascii_set_where(c => c is '0'..='9' | '+' | '-' | '.' | 'e' | 'E')

pub fn parse_row(line: Str) -> Row {
  var input = scan.new(line)
  id = read_integer(edit input, "expected an id, which is a whole number of at most 64 bits")
  parts = read_parts(edit input)
  input.expect_end()
  Row { id, shape: Shape { parts } }
}

fn read_parts(edit input: Scanner) -> Parts {
  start = token_start(edit input)
  match input.eat_while(letters).upper_ascii() {
    "POINT" => [read_dot(edit input)]
    "LINESTRING" => [read_line(edit input)]
    "POLYGON" => [read_area(edit input)]
    "MULTIPOINT" => read_list(edit input, read_listed_dot)
    "MULTILINESTRING" => read_list(edit input, read_line)
    "MULTIPOLYGON" => read_list(edit input, read_area)
    else => fail input.error_at(start, "expected POINT, LINESTRING, POLYGON or a MULTI form of one")
  }
}

// Reads one item or more, in parentheses.
fn read_list<T>(
  edit input: Scanner,
  read_item: fn(edit Scanner) -> T fails scan.ParseError,
) -> List<T> {
  input.expect_token("(")
  var items: List<T> = [read_item(edit input)]
  while input.eat_token(",") { items.push(read_item(edit input)) }
  input.expect_token(")")
  items
}

fn read_dot(edit input: Scanner) -> Part {
  input.expect_token("(")
  point = read_point(edit input)
  input.expect_token(")")
  :line([point])
}

// A MULTIPOINT's points are written both with and without parentheses of their own.
fn read_listed_dot(edit input: Scanner) -> Part {
  if input.skip_to_token() == '(' { read_dot(edit input) } else { :line([read_point(edit input)]) }
}

fn read_line(edit input: Scanner) -> Part {
  start = token_start(edit input)
  points = read_list(edit input, read_point)
  if points.size < 2 { fail input.error_at(start, "a line needs at least 2 points") }
  :line(points)
}

fn read_area(edit input: Scanner) -> Part { :area(read_list(edit input, read_ring)) }

fn read_ring(edit input: Scanner) -> Points {
  start = token_start(edit input)
  points = read_list(edit input, read_point)
  if points.size < 4 or points.first() != points.last() {
    fail input.error_at(start, "a ring needs at least 4 points, and has to end where it starts")
  }

  points
}

fn read_point(edit input: Scanner) -> Point {
  x = read_coordinate(edit input)
  Point { x, y: read_coordinate(edit input) }
}

fn read_coordinate(edit input: Scanner) -> Coordinate {
  problem = "expected a whole number from -10^18 to 10^18"
  start = token_start(edit input)
  Coordinate.of(read_integer(edit input, problem)) else fail input.error_at(start, problem)
}

fn read_integer(edit input: Scanner, problem: Str) -> Int {
  start = token_start(edit input)
  input.eat_while(number_bytes).to_int() else fail input.error_at(start, problem)
}

fn token_start(edit input: Scanner) -> Size {
  _ = input.skip_to_token()
  input.offset()
}
