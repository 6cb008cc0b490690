// The shapes that a table holds.
import bytes { Bytes }
import ./plane { Bounds, Point }

pub type Points = List<Point> where it.size > 0
pub type Rings = List<Points> where it.size > 0
pub type Parts = List<Part> where it.size > 0

// A line may be a single point. An area is its rings and whatever lies inside an odd number of
// them, and each ring runs from its last point back to its first.
pub type Part = line(Points) | area(Rings)

// A shape is all that any of its parts covers.
pub data Shape is Bytes { parts: Parts }

pub data Row { id: Int, shape: Shape }

// Puts parts and rings next to their neighbors, which changes nothing that the shape covers. An
// outline's tree groups edges as they come, and can only rule out a group that's close together.
pub fn Shape.sort_pieces(edit self) {
  for edit part in @parts {
    if edit part is :area(rings) { rings.sort_with((a, b) => a[0].comes_before(b[0])) }
  }

  @parts.sort_with((a, b) => a.start().comes_before(b.start()))
}

fn Part.start(self) -> Point {
  match self {
    :line(points) => points[0]
    :area(rings) => rings[0][0]
  }
}

pub fn Shape.bounds(self) -> Bounds {
  claim every part in @parts {
    every point: Point {
      if part.has_corner(point) { result.has(point) }
    }
  }

  var bounds = @parts[0].bounds()
  for part in @parts[1..] { bounds = bounds.union(part.bounds()) }
  bounds
}

pub spec fn Part.has_corner(self, point: Point) -> Bool {
  match self {
    :line(points) => points.has(point)
    :area(rings) => rings.any(ring => ring.has(point))
  }
}

fn Part.bounds(self) -> Bounds {
  claim every point: Point {
    if @has_corner(point) { result.has(point) }
  }

  match self {
    :line(points) => bounds_of(points)
    :area(rings) => {
      var bounds = bounds_of(rings[0])
      for ring in rings[1..] { bounds = bounds.union(bounds_of(ring)) }
      bounds
    }
  }
}

fn bounds_of(points: Points) -> Bounds {
  claim every point in points { result.has(point) }

  var bounds = Bounds.around(points[0], points[0])
  for point in points { bounds = bounds.union(Bounds.around(point, point)) }
  bounds
}

test "a shape's box is the smallest that holds all of its parts" {
  line = Part.line([Point { x: 1, y: 2 }, Point { x: -4, y: 3 }])
  area = Part.area([[Point { x: 0, y: 0 }], [Point { x: 7, y: 1 }]])
  expect Shape { parts: [line, area] }.bounds() == Bounds { left: -4, bottom: 0, right: 7, top: 3 }
}
