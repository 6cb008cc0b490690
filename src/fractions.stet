// Exact fractions and square roots, for measuring.
import big
import ./plane

pub data Fraction { top: i128, bottom: i128 } where bottom > 0

pub const zero = Fraction { top: 0, bottom: 1 }
pub const one = Fraction { top: 1, bottom: 1 }

// Returns -1, 0 or 1, as this is less than, equal to or greater than the other.
pub fn Fraction.compare(self, other: Fraction) -> Int {
  spec difference = @top * other.bottom - other.top * @bottom
  claim result == Int(difference > 0) - Int(difference < 0)

  if @top.checked_mul(other.bottom) is some(ours)
      and other.top.checked_mul(@bottom) is some(theirs) {
    return Int(ours > theirs) - Int(ours < theirs)
  }

  product(@top, other.bottom).compare(product(other.top, @bottom))
}

fn product(a: i128, b: i128) -> big.Integer {
  big.Integer.from_i128(a).mul(big.Integer.from_i128(b))
}

// The square of a length. This is the longest that there is, from one corner of the world to the
// other.
const max_square: i128 = 8 * i128(plane.max_coordinate) * plane.max_coordinate

pub type Square = i128 where 0 <= it <= max_square

fn root_down(square: i128) -> Int {
  require 0 <= square <= 4 * max_square
  claim result >= 0 and result * result <= square < (result + 1) * (result + 1)

  if Int.of(square) is some(small) { return small.isqrt() }

  // Newton's method, from a guess that's too high and has about half of the digits right.
  var root = i128(Int(square / (i128(1 << 32) * (1 << 32))).isqrt() + 1) * (1 << 32)
  while root * root > square {
    // A step never goes below the answer.
    invariant root >= 0 and square < (root + 1) * (root + 1)

    root = (root + square / root) / 2
  }

  Int(root)
}

// The length that has this square, rounded up.
pub fn root_up(square: Square) -> Int {
  claim result >= 0 and square <= result * result
  claim every length: Int {
    if length >= 0 { (result <= length) == (square <= length * length) }
  }

  root = root_down(square)
  if i128(root) * root == square { root } else { root + 1 }
}

// The length that has this square, rounded to the nearest whole number.
pub fn nearest_root(square: Square) -> Int {
  claim is_nearest_root(result, square, 1)

  (root_down(4 * square) + 1) / 2
}

// Whether the root of `top / bottom` is at least `length` less a half, and below it plus a half.
spec fn is_nearest_root(length: Int, top: Int, bottom: Int) -> Bool {
  (low, high) = (max(2 * length - 1, 0), 2 * length + 1)
  length >= 0 and low * low * bottom <= 4 * top < high * high * bottom
}

// This share of the length that has this square, rounded to the nearest whole number, halves up.
pub fn Fraction.of_root(self, square: Square) -> Int {
  require 0 <= @top <= @bottom
  claim is_nearest_root(result, @top * @top * square, @bottom * @bottom)

  // Twice the length, rounded down, tells which whole number is nearest.
  top = product(@top, @top).mul(big.Integer.from_i128(4 * square))
  doubled_square = top.div_rem_floor(product(@bottom, @bottom))?.quotient.to_i128()
    else panic("a share is at most the whole")
  doubled = root_down(doubled_square)
  proof halving_rounds(doubled, doubled_square, @top * @top * square, @bottom * @bottom)
  (doubled + 1) / 2
}

proof fn halving_rounds(doubled: Int, quotient: Int, top: Int, bottom: Int) {
  require bottom > 0, quotient * bottom <= 4 * top < (quotient + 1) * bottom
  require doubled >= 0, doubled * doubled <= quotient < (doubled + 1) * (doubled + 1)
  claim is_nearest_root((doubled + 1) / 2, top, bottom)
}
