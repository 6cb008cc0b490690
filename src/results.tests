import sim
import system { FakeDisk }
import tasks
import ./budget { Budget }

with Fs, Disk, FileInfo, FileControl = FakeDisk.new()

// `lost` is how many more buildings, and how many more pairs, there should have been.
fn save_pairs(buildings: [Int], pairs: [(Int, Int)], lost: (Int, Int) = (0, 0)) -> Summary {
  var links = Sorter.new<Link>(".", Budget { memory: 1 << 20 })
  for (building, road) in pairs { links.add(Link { key: building, value: road }) }
  for building in buildings { links.add(Link { key: building, value: none }) }
  stamp = Stamp { rows: buildings.size + lost.0, checksum: 0 }
  question = Question { distance: 0, roads: stamp, buildings: stamp }
  save("result", edit links, question, Tally { pairs: pairs.size + lost.1 })
}

fn write_to(edit csv: List<u8>) {
  summary = read_summary("result") else panic("it was just saved")
  saved = open("result", summary.question) else panic("it answers that question")
  saved.write_csv(piece => csv.extend(piece))
}

test "each building is listed with its roads or else as unaffected, in order" {
  expect save_pairs([9, 2, -1, 5], [(5, 7), (2, 0), (5, -3)]).unaffected == 2
  var csv = List<u8>()
  write_to(edit csv)
  expect csv.utf8()
    == "status,building,road\nunaffected,-1,\nnear,2,0\nnear,5,-3\nnear,5,7\nunaffected,9,\n"
}

test "damage to a late page stops the report before its first line" {
  _ = save_pairs(List.filled_by(3 * page_items, i => i), [])
  var contents = io.read("result"), csv = List<u8>()
  contents[contents.size - 500] ^= 1
  io.save("result", contents)
  expect write_to(edit csv) fails records.Damaged { .. }
  expect csv.is_empty()
}

test "a result that ends on or beside the end of a page has every line" {
  count = each(0, page_items - 1, page_items, page_items + 1, 2 * page_items)
  ids = List.filled_by(count, i => i)
  _ = save_pairs(ids, ids.filter(id => id % 3 == 0).map(id => (id, 7)))
  lines = ids.map(id => if id % 3 == 0 { "near,{id},7\n" } else { "unaffected,{id},\n" })
  var csv = List<u8>()
  write_to(edit csv)
  expect csv.utf8() == "status,building,road\n{lines.join("")}"
}

fn save_one_page(page: [u8], summary: Summary) {
  file_changes.save_by_writer("result", (edit writer) => {
    _ = records.add(edit writer, page)
    records.seal(edit writer, summary)
  })
}

test "a page is damage if any part of its question isn't the result's" {
  summary = save_pairs([1], [(1, 7)])
  ours = summary.question
  other_stamp = Stamp { ..ours.roads, checksum: 1 }
  question = each(
    Question { ..ours, distance: 1 },
    Question { ..ours, roads: other_stamp },
    Question { ..ours, buildings: other_stamp },
  )

  save_one_page(bytes.encode(Page { question, links: [Link { key: 1, value: 7 }] }), summary)
  expect open("result", ours) fails records.Damaged { .. }
}

test "an older release's summary only takes that release's pages, with its own counts" {
  summary = Summary { ..save_pairs([1, 2], [(1, 7)]), has_marked_pages: false }
  (near, alone) = (Link { key: 1, value: 7 }, Link { key: 2, value: none })
  links: List<Link> = [near, alone]
  good = bytes.encode(links)
  page = each(
    good,
    bytes.encode(Page { question: summary.question, links }),
    bytes.encode([near, Link { ..alone, value: 7 }].list()),
    bytes.encode([Link { ..near, value: none }, alone].list()),
  )

  save_one_page(page, summary)
  if page == good {
    expect open("result", summary.question) is not none
  } else {
    expect open("result", summary.question) fails records.Damaged { .. }
  }
}

type Fault = repeated_pair | lost_pair | lost_building | unknown_building

fn save_with_fault(fault: Fault) -> Summary {
  match fault {
    :repeated_pair => save_pairs([1], [(1, 7), (1, 7)])
    :lost_pair => save_pairs([1], [(1, 7)], lost: (0, 1))
    :lost_building => save_pairs([1], [(1, 7)], lost: (1, 0))
    :unknown_building => save_pairs([1], [(2, 7)])
  }
}

test "no result is saved if an earlier stage has lost or repeated something" {
  fault = each(Fault.all)
  sim.allow_panics(1)
  expect tasks.isolated(() => save_with_fault(fault)) fails tasks.StopReport { .. }
  expect read_summary("result") is none
}
