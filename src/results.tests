import system { FakeDisk }
import ./budget { Budget }

with Fs, Disk, FileInfo, FileControl = FakeDisk.new()

fn save_pairs(buildings: [Int], pairs: [(Int, Int)]) -> Summary {
  var links = Sorter.new(".", Budget { memory: 1 << 20 })
  for (building, road) in pairs { links.add(Link { key: building, value: road }) }
  for building in buildings { links.add(Link { key: building, value: none }) }
  stamp = Stamp { rows: 0, checksum: 0 }
  save("result", edit links, Question { distance: 0, roads: stamp, buildings: stamp }, Tally {})
}

fn write_to(edit csv: List<u8>) {
  saved = open("result") else panic("it was just saved")
  saved.write_csv(piece => csv.extend(piece))
}

test "each building is listed with its roads or else as unaffected, in order" {
  expect save_pairs([9, 2, -1, 5], [(5, 7), (2, 0), (5, -3)]).unaffected == 2
  var csv = List<u8>()
  write_to(edit csv)
  expect csv.utf8()
    == "status,building,road\nunaffected,-1,\nnear,2,0\nnear,5,-3\nnear,5,7\nunaffected,9,\n"
}

test "damage to a late page stops the report before its first line" {
  _ = save_pairs(List.filled_by(3 * page_items, i => i), [])
  var contents = io.read("result"), csv = List<u8>()
  contents[contents.size - 500] ^= 1
  io.save("result", contents)
  expect write_to(edit csv) fails records.Damaged { .. }
  expect csv.is_empty()
}
