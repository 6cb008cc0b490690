// A finished join's file. It has pages of links from a building to a road, in order, and a link
// with no road for each building that's unaffected.
import bytes { Bytes }
import file_changes
import io
import ./listing { Listing }
import ./plane { Distance }
import ./records
import ./sorter { Link, Sorter }
import ./tables { Stamp }

const page_items = 1024

// All that a join's answer depends on.
pub data Question { distance: Distance, roads: Stamp, buildings: Stamp }

// The work that has been committed. `in_blocks` counts some of the `joined` tiles.
pub data Tally { joined: Size = 0, in_blocks: Size = 0, split: Size = 0, pairs: Size = 0 }

pub data Summary is Bytes { question: Question, tally: Tally, unaffected: Size }

// `links` has every pair, and also a link with no road for every building, near or not.
pub fn save(path: Path, edit links: Sorter<Link>, question: Question, tally: Tally) -> Summary {
  var summary = Summary { question, tally, unaffected: 0 }
  file_changes.save_by_writer(path, (edit writer) => {
    var page = List<Link>(), pairs = 0, buildings = 0, last_building: Int? = none
    each_listed(edit links, link => {
      summary.unaffected += Int(link.value is none)
      pairs += Int(link.value is not none)
      buildings += Int(replace(edit last_building, link.key) != link.key)
      page.push(link)
      if page.size == page_items { _ = records.add_value(edit writer, replace(edit page, [])) }
    })

    if pairs != tally.pairs or buildings != question.buildings.rows {
      panic("a result has every committed pair, and every building in the table")
    }

    _ = records.add_value(edit writer, page)
    records.seal(edit writer, summary)
  })

  summary
}

fn each_listed<E>(edit links: Sorter<Link>, visit: fn(Link) fails E | io.Error | records.Damaged) {
  var lines = Listing.new()
  links.each_in_order(link => if lines.add(link) is some(line) { visit(line) })
  if lines.last_line() is some(line) { visit(line) }
}

pub type Result { file: io.File, end: Size, pub readonly summary: Summary }

// Returns none if there's no such file.
pub fn open(path: Path) -> Result? {
  (file, summary, end) = try records.open_sealed<Summary>(path)
  Result { file, end, summary }
}

// Passes on the ids of each near building and its road.
pub fn Result.each_pair<E>(self, visit: fn(Int, Int) fails E | io.Error | records.Damaged) {
  records.each_before(@file, @end, (_, page) => {
    for link in records.decode<List<Link>>(@file, page) {
      if link.value is some(road) { visit(link.key, road) }
    }
  })
}

pub fn Result.damaged(self) -> records.Damaged { records.damaged(@file) }

// Writes nothing if the file is damaged, since part of a report could pass for all of it.
pub fn Result.write_csv(self, add: fn([u8]) fails io.Error) {
  records.each_before(@file, @end, (_, _) => {})

  add("status,building,road\n")
  records.each_before(@file, @end, (_, page) => {
    var lines = ""
    for link in records.decode<List<Link>>(@file, page) {
      match link.value {
        some(road) => lines.add("near,{link.key},{road}\n")
        none => lines.add("unaffected,{link.key},\n")
      }
    }

    add(lines)
  })
}
