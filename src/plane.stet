// Points and boxes with integer coordinates.

// Eighteen digits is as far as a product of two differences fits in an i128.
pub const max_coordinate = 1_000_000_000_000_000_000

pub type Coordinate = Int where -max_coordinate <= it <= max_coordinate
pub type Distance = Int where 0 <= it <= max_coordinate

pub data Point { x: Coordinate, y: Coordinate }

// Z-order, in which the points of any quarter of the plane, or of such a quarter, come together.
pub fn Point.comes_before(self, other: Point) -> Bool {
  x_bits = (@x + max_coordinate) ^ (other.x + max_coordinate)
  y_bits = (@y + max_coordinate) ^ (other.y + max_coordinate)

  // The axis with the highest bit that differs decides, and y wins a tie.
  if y_bits < x_bits and y_bits < (x_bits ^ y_bits) { @x < other.x } else { @y < other.y }
}

pub type Axis = x | y

// An upright box, which includes its edges.
pub data Bounds { left: Coordinate, bottom: Coordinate, right: Coordinate, top: Coordinate }
  where left <= right and bottom <= top

pub const world = Bounds {
  left: -max_coordinate,
  bottom: -max_coordinate,
  right: max_coordinate,
  top: max_coordinate,
}

pub fn Bounds.around(a: Point, b: Point) -> Bounds {
  claim result.has(a) and result.has(b)

  Bounds { left: min(a.x, b.x), bottom: min(a.y, b.y), right: max(a.x, b.x), top: max(a.y, b.y) }
}

pub fn Bounds.low(self, axis: Axis) -> Coordinate {
  match axis {
    :x => @left
    :y => @bottom
  }
}

pub fn Bounds.high(self, axis: Axis) -> Coordinate {
  match axis {
    :x => @right
    :y => @top
  }
}

pub fn Bounds.has(self, point: Point) -> Bool {
  @left <= point.x <= @right and @bottom <= point.y <= @top
}

pub spec fn Bounds.holds(self, other: Bounds) -> Bool {
  @left <= other.left and other.right <= @right and @bottom <= other.bottom and other.top <= @top
}

// Boxes that only touch meet too.
pub fn Bounds.meets(self, other: Bounds) -> Bool {
  claim every point: Point {
    if @has(point) and other.has(point) { result }
  }

  claim if result {
    @has(@overlap_corner(other)) and other.has(@overlap_corner(other))
  }

  @left <= other.right and other.left <= @right and @bottom <= other.top and other.bottom <= @top
}

// If the boxes meet, this is the bottom left corner of what they share.
pub fn Bounds.overlap_corner(self, other: Bounds) -> Point {
  Point { x: max(@left, other.left), y: max(@bottom, other.bottom) }
}

// The square of the least distance between the boxes.
pub fn Bounds.squared_gap(self, other: Bounds) -> i128 {
  across = max(max(other.left - @right, @left - other.right), 0)
  up = max(max(other.bottom - @top, @bottom - other.top), 0)
  i128(across) * across + i128(up) * up
}

pub fn Bounds.shorter_side(self) -> Int { min(@right - @left, @top - @bottom) }
pub fn Bounds.longer_side(self) -> Int { max(@right - @left, @top - @bottom) }

pub fn Bounds.union(self, other: Bounds) -> Bounds {
  claim every point: Point {
    if @has(point) or other.has(point) { result.has(point) }
  }

  Bounds {
    left: min(@left, other.left),
    bottom: min(@bottom, other.bottom),
    right: max(@right, other.right),
    top: max(@top, other.top),
  }
}

// Moves each edge outward. It stops at the edge of the world, where there's nothing more to meet.
pub fn Bounds.grown(self, distance: Distance) -> Bounds {
  claim every other: Bounds {
    result.meets(other)
      == (other.left - @right <= distance
        and @left - other.right <= distance
        and other.bottom - @top <= distance
        and @bottom - other.top <= distance)
  }

  Bounds {
    left: max(@left - distance, world.left),
    bottom: max(@bottom - distance, world.bottom),
    right: min(@right + distance, world.right),
    top: min(@top + distance, world.top),
  }
}

// All that's within a distance of a box. Unlike a grown box it has round corners, so from far off
// it doesn't take in a long stretch of a slanting road.
pub data Window { box: Bounds, distance: Distance = 0 }

pub fn Window.meets(self, other: Bounds) -> Bool {
  // So a box that it doesn't meet can be passed over, with all that's inside.
  claim every inner: Bounds {
    if other.holds(inner) and inner.squared_gap(@box) <= @distance * @distance { result }
  }

  other.squared_gap(@box) <= i128(@distance) * @distance
}

test "boxes meet when the gap between them is at most the distance" {
  unit = Bounds { left: 0, bottom: 0, right: 1, top: 1 }
  other = Bounds { left: 4, bottom: 0, right: 5, top: 1 }
  expect unit.grown(3).meets(other)
  expect not unit.grown(2).meets(other)
  expect world.grown(max_coordinate) == world
}

test "a window has round corners" {
  window = Window { box: Bounds { left: 0, bottom: 0, right: 1, top: 1 }, distance: 5 }
  expect window.meets(Bounds { left: 4, bottom: 5, right: 9, top: 9 })
  expect not window.meets(Bounds { left: 5, bottom: 5, right: 9, top: 9 })
}
