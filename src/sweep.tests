import random
import ./small_shapes { SmallBox }

fn entries(sizes: [SmallBox]) -> List<Entry> {
  List.filled_by(sizes.size, offset => {
    (left, bottom, width, height) = sizes[offset]
    Entry { bounds: Bounds { left, bottom, right: left + width, top: bottom + height }, offset }
  })
}

fn meeting_pairs(roads: [Entry], buildings: [Entry]) -> List<(Int, Int)> {
  var pairs = List<(Int, Int)>()
  for road in roads {
    for building in buildings {
      if road.bounds.meets(building.bounds) { pairs.push((road.offset, building.offset)) }
    }
  }

  pairs
}

test "a sweep finds what two nested loops find" (
  road_sizes: List<SmallBox>,
  building_sizes: List<SmallBox>,
) {
  var roads = entries(road_sizes), buildings = entries(building_sizes)
  expected = meeting_pairs(roads, buildings)
  var found = List<(Int, Int)>()
  sweep(edit roads, edit buildings, (road, building) => found.push((road.offset, building.offset)))
  expect found.sorted() == expected
}

test "a sweep that's divided again and again finds the same" (seed: u32) {
  var rng = random.new(seed)
  spread = [5, 30, 300][rng.below(3)]
  var roads = crossing_rows(edit rng, spread), buildings = crossing_rows(edit rng, spread)
  expected = meeting_pairs(roads, buildings)
  var found = List<(Int, Int)>()
  sweep_or_divide(edit roads, edit buildings, 1, (road, building) => {
    found.push((road.offset, building.offset))
  })

  expect found.sorted() == expected
}

// Boxes along both axes, of which a few are long.
fn crossing_rows(edit rng: random.Rng, spread: Int) -> List<Entry> {
  var drawn = List<Entry>()
  for offset in 0..rng.below(100) {
    (along, across) = (rng.between(-spread, spread), rng.below(3))
    (left, bottom) = if rng.chance(0.5) { (along, across) } else { (across, along) }
    size = if rng.chance(0.05) { spread } else { 2 }
    (right, top) = (left + rng.below(size), bottom + rng.below(size))
    drawn.push(Entry { bounds: Bounds { left, bottom, right, top }, offset })
  }

  drawn
}

test "the sweep runs along a line of shapes" {
  north = entries([(0, 0, 1, 1), (0, 3, 1, 1), (0, 6, 1, 1)])
  east = entries([(0, 0, 1, 1), (3, 0, 1, 1), (6, 0, 1, 1)])
  expect (sweep_axis(north, north), sweep_axis(east, east)) == (:y, :x)
}
