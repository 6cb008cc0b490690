import system { FakeDisk }

with Fs, Disk, FileInfo, FileControl = FakeDisk.new()

const small = Budget { memory: 1024 }

fn dot(x: Int) -> Bounds { Bounds { left: x, bottom: 0, right: x, top: 0 } }

// Splits a tile whose buildings are read in this order, and returns the halves' loads.
fn split_loads(boxes: [Bounds]) -> (Int, Int)? {
  work = io.open_to_write("work")
  var loads: (Int, Int)? = none
  file_changes.write_from(work, 0, (edit writer) => {
    var builder = Builder.new<Entry>(Chain {}, 100)
    for bounds in reverse boxes { builder.add(edit writer, Entry { bounds, offset: 0 }) }
    tile = Tile { region: world, roads: Chain {}, buildings: builder.flush(edit writer) }
    writer.flush()
    if split(edit writer, work, tile, small) is some((low, high)) {
      loads = (low.load(), high.load())
    }
  })

  loads
}

test "a tile that's larger than the sample is split near its middle" {
  (low, high) = split_loads(List.filled_by(4000, dot)) else panic("points in a row can be split")
  expect low + high == 4000 and 1800 <= low <= 2200
}

test "a split that only looks good in the sample is refused" {
  var sample = Sample.new(small.sample_size())
  for x in 0..4000 { sample.add(dot(x)) }

  // Every box that the sample will miss covers the whole tile.
  sampled = Set.of(sample.boxes)
  boxes = List.filled_by(4000, x => if sampled.has(dot(x)) { dot(x) } else { world })
  expect split_loads(boxes) is none
}
