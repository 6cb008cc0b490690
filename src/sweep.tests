type Small = Int where 0 <= it <= 6

fn entries(sizes: [(Small, Small, Small, Small)]) -> List<Entry> {
  List.filled_by(sizes.size, offset => {
    (left, bottom, width, height) = sizes[offset]
    Entry { bounds: Bounds { left, bottom, right: left + width, top: bottom + height }, offset }
  })
}

test "a sweep finds what two nested loops find" (
  road_sizes: List<(Small, Small, Small, Small)>,
  building_sizes: List<(Small, Small, Small, Small)>,
) {
  var roads = entries(road_sizes), buildings = entries(building_sizes)
  var expected = List<(Int, Int)>(), found = List<(Int, Int)>()
  for road in roads {
    for building in buildings {
      if road.bounds.meets(building.bounds) { expected.push((road.offset, building.offset)) }
    }
  }

  sweep(edit roads, edit buildings, (road, building) => found.push((road.offset, building.offset)))
  expect found.sorted() == expected
}

test "the sweep runs along a line of shapes" {
  north = entries([(0, 0, 1, 1), (0, 3, 1, 1), (0, 6, 1, 1)])
  east = entries([(0, 0, 1, 1), (3, 0, 1, 1), (6, 0, 1, 1)])
  expect (sweep_axis(north, north), sweep_axis(east, east)) == (:y, :x)
}
