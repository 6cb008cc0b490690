// A finished join's file. It has pages of links from a building to a road, in order, and a link
// with no road for each building that's unaffected.
import bytes { Bytes }
import file_changes
import io
import ./listing { Listing }
import ./plane { Distance }
import ./records
import ./sorter { Link, Sorter }
import ./tables { Stamp }

const page_items = 1024

// All that a join's answer depends on.
pub data Question { distance: Distance, roads: Stamp, buildings: Stamp }

pub fn Question.new(distance: Distance, roads: Stamp, buildings: Stamp) -> Question {
  Question { distance, roads, buildings }
}

// The work that has been committed. `in_blocks` counts some of the `joined` tiles.
pub data Tally { joined: Size = 0, in_blocks: Size = 0, split: Size = 0, pairs: Size = 0 }

pub data Summary is Bytes {
  question: Question,
  tally: Tally,
  unaffected: Size,

  // Older releases saved each page as a bare list of links.
  has_marked_pages: Bool = false,
}

// Whether the join checked its tables' rows. No field says so, but the release that began to do
// that also began to mark pages.
pub fn Summary.had_checked_tables(self) -> Bool { @has_marked_pages }

// A question has only one answer, so pages that are marked with the same one belong together.
data Page is Bytes { question: Question, links: List<Link> }

// `links` has every pair, and also a link with no road for every building, near or not.
pub fn save(path: Path, edit links: Sorter<Link>, question: Question, tally: Tally) -> Summary {
  var summary = Summary { question, tally, unaffected: 0, has_marked_pages: true }
  file_changes.save_by_writer(path, (edit writer) => {
    var page = List<Link>(), pairs = 0, buildings = 0, last_building: Int? = none
    each_listed(edit links, link => {
      summary.unaffected += Int(link.value is none)
      pairs += Int(link.value is not none)
      buildings += Int(replace(edit last_building, link.key) != link.key)
      page.push(link)
      if page.size == page_items {
        _ = records.add_value(edit writer, Page { question, links: replace(edit page, []) })
      }
    })

    if pairs != tally.pairs or buildings != question.buildings.rows {
      panic("a result has every committed pair, and every building in the table")
    }

    _ = records.add_value(edit writer, Page { question, links: page })
    records.seal(edit writer, summary)
  })

  summary
}

fn each_listed<E>(edit links: Sorter<Link>, visit: fn(Link) fails E | io.Error | records.Damaged) {
  var lines = Listing.new()
  links.each_in_order(link => if lines.add(link) is some(line) { visit(line) })
  if lines.last_line() is some(line) { visit(line) }
}

// Only `open` makes one, so all of it has been checked before any of it is used.
pub type Result { file: io.File, end: Size, pub readonly summary: Summary }

// Returns none unless there's such a file, and it answers this question. It reads every page.
pub fn open(path: Path, question: Question) -> Result? {
  claim if succeeds and result is some(done) { done.summary.question == question }

  (file, summary, end) = try records.open_sealed<Summary>(path)
  if summary.question != question { return none }

  // These counts are all that can tell a mix of pages that aren't marked.
  done = Result { file, end, summary }
  var lines = 0, unaffected = 0
  done.each_page(links => {
    lines += links.size
    unaffected += links.count(link => link.value is none)
  })

  if (lines - unaffected, unaffected) != (summary.tally.pairs, summary.unaffected) {
    fail done.damaged()
  }

  done
}

// The summary that a result ends with. This doesn't read its pages.
pub fn read_summary(path: Path) -> Summary? { records.open_sealed<Summary>(path)?.1 }

fn Result.each_page<E>(self, visit: fn([Link]) fails E | io.Error | records.Damaged) {
  records.each_before(@file, @end, (_, contents) => {
    if not @summary.has_marked_pages { return visit(records.decode<List<Link>>(@file, contents)) }

    page = records.decode<Page>(@file, contents)
    if page.question != @summary.question { fail @damaged() }
    visit(page.links)
  })
}

// Passes on the ids of each near building and its road.
pub fn Result.each_pair<E>(self, visit: fn(Int, Int) fails E | io.Error | records.Damaged) {
  @each_page(
    links => for link in links {
      if link.value is some(road) { visit(link.key, road) }
    }
  )
}

pub fn Result.damaged(self) -> records.Damaged { records.damaged(@file) }

pub fn Result.write_csv(self, add: fn([u8]) fails io.Error) {
  add("status,building,road\n")
  @each_page(links => {
    var lines = ""
    for link in links {
      match link.value {
        some(road) => lines.add("near,{link.key},{road}\n")
        none => lines.add("unaffected,{link.key},\n")
      }
    }

    add(lines)
  })
}
