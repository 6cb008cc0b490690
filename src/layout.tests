import ./small_shapes { Small }

fn sample_of(boxes: [Bounds], size: Int) -> Sample {
  var sample = Sample.new(size)
  for box in boxes { sample.add(box) }
  sample
}

fn dot(x: Int, y: Int) -> Bounds { Bounds { left: x, bottom: y, right: x, top: y } }

test "a box goes to just the tiles that it touches" (corners: List<(Small, Small)>, box: Bounds) {
  boxes = corners.map(((x, y)) => dot(x, y).grown(x.abs() % 3))
  layout = plan(sample_of(boxes, 64), 1, 7)
  regions = layout.regions(world)
  expect regions.size <= 7

  for tried in boxes + [box, world] {
    var touched = List<Int>()
    layout.add_touched(tried, 0, edit touched)
    expect touched == List.filled_by(regions.size, i => i).filter(i => regions[i].meets(tried))
  }
}

test "a small sample balances a town and its countryside, though they come in order" {
  town = List.filled_by(8000, i => dot(i % 100, i / 100))
  boxes = town + List.filled_by(2000, i => dot(1000 * (i % 50), 1000 * (i / 50)))
  regions = plan(sample_of(boxes, 1000), 1000, 100).regions(world)
  expect 10 <= regions.size <= 20
  for region in regions { expect boxes.count(box => region.meets(box)) <= 1300 }
}

test "boxes that fit in one tile get one" {
  expect plan(sample_of([], 64), 2, 9).regions(world) == [world]
  expect plan(sample_of([dot(0, 0), dot(5, 5)], 64), 2, 9).regions(world) == [world]
}
