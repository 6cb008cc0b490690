// Sorts more links than fit in memory, by merging sorted runs from a file that has no name.
import bytes { Bytes }
import file_changes { Writer }
import io
import ./budget { Budget }
import ./records

// Links sort by key and then by value, and one with no value comes first.
pub data Link is Bytes { key: Int, value: Int? }

fn Link.order(self) -> (Int, Bool, Int) {
  match @value {
    some(value) => (@key, true, value)
    none => (@key, false, 0)
  }
}

// A stretch of the file that holds pages of links, in order.
data Run { start: Size, end: Size }

pub type Sorter {
  budget: Budget,
  file: io.File,
  end: Size = 0,
  runs: Deque<Run> = Deque(),
  unsorted: List<Link> = [],
}
  claim @unsorted.size <= @budget.capacity()

pub fn Sorter.new(folder: Path, budget: Budget) -> Sorter {
  Sorter { budget, file: file_changes.create_unnamed(folder) }
}

pub fn Sorter.add(edit self, link: Link) {
  if @unsorted.size == @budget.capacity() { @spill() }
  @unsorted.push(link)
}

// Passes on every link that was added, in order.
pub fn Sorter.each_in_order<E>(edit self, visit: fn(Link) fails E | io.Error | records.Damaged) {
  // A merge holds a page of each of its runs.
  claim before merge(_, runs, _) { runs.size <= (old @budget).fanout() }

  if @runs.is_empty() {
    @unsorted.sort_by(link => link.order())
    for link in @unsorted { visit(link) }
    return
  }

  @spill()
  @unsorted = []
  while @runs.size > @budget.fanout() { @merge_oldest_runs() }
  merge(@file, @runs.map(run => run), visit)
}

fn Sorter.spill(edit self) {
  @unsorted.sort_by(link => link.order())
  start = @end
  file_changes.write_from(@file, start, (edit writer) => {
    for page in @unsorted.chunks(@budget.page_items()) { add_page(edit writer, page) }
    @end = writer.position()
  })

  @runs.push_back(Run { start, end: @end })
  @unsorted.clear()
}

fn Sorter.merge_oldest_runs(edit self) {
  var oldest = List<Run>(), page = List<Link>()
  while oldest.size < @budget.fanout() and @runs.pop_front() is some(run) { oldest.push(run) }

  start = @end
  file_changes.write_from(@file, start, (edit writer) => {
    merge(@file, oldest, link => {
      if page.size == @budget.page_items() { add_page(edit writer, replace(edit page, [])) }
      page.push(link)
    })

    add_page(edit writer, page)
    @end = writer.position()
  })

  @runs.push_back(Run { start, end: @end })
}

fn add_page(edit writer: Writer, page: [Link]) { _ = records.add_value(edit writer, copy page) }

// What's left of a run. The page is reversed, so that the next link is its last.
type RunReader { rest: Run, page: List<Link> = [] }

fn RunReader.next(edit self, file: io.File) -> Link? {
  if @page.is_empty() and @rest.start < @rest.end {
    @page = records.decode<List<Link>>(file, records.read(file, edit @rest.start))
    @page.reverse()
  }

  @page.pop()
}

data Head { link: Link, reader: Int }

fn comes_first(a: Head, b: Head) -> Bool { a.link.order() < b.link.order() }

fn merge<E>(file: io.File, runs: [Run], visit: fn(Link) fails E | io.Error | records.Damaged) {
  var readers = runs.map(run => RunReader { rest: run }), heads = Heap<Head>()
  for reader in 0..readers.size {
    if readers[reader].next(file) is some(link) { heads.push(Head { link, reader }, comes_first) }
  }

  while heads.peek() is some(head) {
    visit(head.link)
    reader = head.reader
    if readers[reader].next(file) is some(link) {
      heads.replace_first(Head { link, reader }, comes_first)
    } else {
      heads.pop(comes_first)
    }
  }
}
