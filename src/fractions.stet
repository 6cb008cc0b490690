// Exact fractions and square roots, for measuring.
import big
import ./plane

pub data Fraction { top: i128, bottom: i128 } where bottom > 0

pub const zero = Fraction { top: 0, bottom: 1 }
pub const one = Fraction { top: 1, bottom: 1 }

// Returns -1, 0 or 1, as this is less than, equal to or greater than the other.
pub fn Fraction.compare(self, other: Fraction) -> Int {
  if @top.checked_mul(other.bottom) is some(ours)
      and other.top.checked_mul(@bottom) is some(theirs) {
    return Int(ours > theirs) - Int(ours < theirs)
  }

  product(@top, other.bottom).compare(product(other.top, @bottom))
}

fn product(a: i128, b: i128) -> big.Integer {
  big.Integer.from_i128(a).mul(big.Integer.from_i128(b))
}

// The square of a length. This is the longest that there is, from one corner of the world to the
// other.
const max_square: i128 = 8 * i128(plane.max_coordinate) * plane.max_coordinate

pub type Square = i128 where 0 <= it <= max_square

fn root_down(square: i128) -> Int {
  require 0 <= square <= 4 * max_square

  if Int.of(square) is some(small) { return small.isqrt() }

  // Newton's method, from a guess that's too high and has about half of the digits right.
  var root = i128(Int(square / (i128(1 << 32) * (1 << 32))).isqrt() + 1) * (1 << 32)
  while root * root > square { root = (root + square / root) / 2 }
  Int(root)
}

// The length that has this square, rounded up.
pub fn root_up(square: Square) -> Int {
  root = root_down(square)
  if i128(root) * root == square { root } else { root + 1 }
}

// The length that has this square, rounded to the nearest whole number.
pub fn nearest_root(square: Square) -> Int { (root_down(4 * square) + 1) / 2 }

// This share of the length that has this square, rounded to the nearest whole number, halves up.
pub fn Fraction.of_root(self, square: Square) -> Int {
  require 0 <= @top <= @bottom

  // Twice the length, rounded down, tells which whole number is nearest.
  top = product(@top, @top).mul(big.Integer.from_i128(4 * square))
  doubled_square = top.div_rem_floor(product(@bottom, @bottom))?.quotient.to_i128()
    else panic("a share is at most the whole")
  (root_down(doubled_square) + 1) / 2
}
