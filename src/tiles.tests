import ./small_shapes { SmallBox }

fn box(left: Int, bottom: Int, width: Int, height: Int) -> Bounds {
  Bounds { left, bottom, right: left + width, top: bottom + height }
}

fn fuller_half(cut: Cut, region: Bounds, boxes: [Bounds]) -> Int {
  (low, high) = cut.halves(region)
  max(boxes.count(each_box => low.meets(each_box)), boxes.count(each_box => high.meets(each_box)))
}

test "a pair whose corner is on a cut belongs to the high half" {
  (low, high) = Cut { axis: :x, at: 5 }.halves(world)
  (road, building) = (box(0, 0, 9, 9), box(5, 5, 9, 9))
  expect owns_pair(high, road, building) and not owns_pair(low, road, building)
}

test "boxes that lie on top of each other aren't split" {
  expect best_cut(world, []) is none
  expect best_cut(world, List.filled(9, box(0, 0, 0, 0))) is none
  expect best_cut(world, List.filled_by(9, i => box(i, i, 20, 20))) is none
}

test "long, thin boxes are split along their length" {
  expect best_cut(world, List.filled_by(8, i => box(0, i, 100, 0))) == Cut { axis: :y, at: 4 }
}

test "the best cut is as good as any" (sizes: List<SmallBox>) {
  region = box(2, 1, 6, 6)
  boxes = sizes
    .map(((x, y, width, height)) => box(x, y, width / 2, height))
    .filter(each_box => region.meets(each_box))

  var fewest = boxes.size
  for axis in Axis.all {
    for at in 0..10 {
      cut = Cut { axis, at }
      if cut.divides(region) { fewest = min(fewest, fuller_half(cut, region, boxes)) }
    }
  }

  match best_cut(region, boxes) {
    some(cut) => expect fuller_half(cut, region, boxes) == fewest and 3 * fewest <= 2 * boxes.size
    none => expect boxes.is_empty() or 3 * fewest > 2 * boxes.size
  }
}
