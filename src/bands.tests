import ./small_shapes { Small, segment }

// The claims only compare gaps with whole distances, but a fraction of one can decide a tie.
test "a box is never said to be further off than a segment in it is" (
  spine: ((Small, Small), (Small, Small)),
  ends: ((Small, Small), (Small, Small)),
) {
  scale = each(1, plane.max_coordinate / 9)
  band = Band { spine: segment(spine.0, spine.1, scale) }
  other = segment(ends.0, ends.1, scale)
  expect band.least_gap_to_box(other.bounds()).compare(band.least_gap_to_segment(other)) <= 0
}

test "a dot's gap is found in full, beside a slanting band or past its end" {
  band = Band { spine: segment((0, 0), (40, 30)) }
  (x, y, expected) = each((14, 23, 100), (26, 7, 100), (-5, -12, 169), (52, 35, 169))
  expect expected - 1
    <= band.least_gap_to_box(Bounds.around(Point { x, y }, Point { x, y })).ceiling
    <= expected
}
