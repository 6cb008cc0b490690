// Helpers for tests of geometry. Generated numbers are small, so that shapes often touch or tie.
import ./plane { Point }
import ./segments { Segment }

pub type Small = Int where -9 <= it <= 9

type SmallSize = Int where 0 <= it <= 6

// A box's left, bottom, width and height.
pub type SmallBox = (SmallSize, SmallSize, SmallSize, SmallSize)

pub fn segment(from: (Int, Int), to: (Int, Int), scale: Int = 1) -> Segment {
  Segment {
    from: Point { x: from.0 * scale, y: from.1 * scale },
    to: Point { x: to.0 * scale, y: to.1 * scale },
  }
}
