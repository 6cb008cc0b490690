// Sorts more links than fit in memory, by merging sorted runs from a file that has no name.
import bytes { Bytes }
import file_changes { Writer }
import io
import ./budget { Budget }
import ./chains { Chain }
import ./records

// Links sort by key and then by value, and one with no value comes first.
pub data Link is Bytes { key: Int, value: Int? }

pub fn Link.order(self) -> (Int, Bool, Int) {
  match @value {
    some(value) => (@key, true, value)
    none => (@key, false, 0)
  }
}

// A stretch of the file that holds pages of links, in order.
data Run is Bytes { start: Size, end: Size }

pub type Sorter {
  budget: Budget,
  file: io.File,
  end: Size = 0,
  runs: Chain = Chain {},  // This stack is in the file too, since it grows with the input.
  unsorted: List<Link> = [],
}
  claim @unsorted.size <= @budget.capacity()

pub fn Sorter.new(folder: Path, budget: Budget) -> Sorter {
  Sorter { budget, file: file_changes.create_unnamed(folder) }
}

pub fn Sorter.add(edit self, link: Link) {
  if @unsorted.size == @budget.capacity() { @spill() }
  @unsorted.push(link)
}

// Passes on every link that was added, in order.
pub fn Sorter.each_in_order<E>(edit self, visit: fn(Link) fails E | io.Error | records.Damaged) {
  // A merge holds a page of each of its runs.
  claim before merge(_, runs, _) { runs.size <= (old @budget).fanout() }

  if @runs.size == 0 {
    @unsorted.sort_by(link => link.order())
    for link in @unsorted { visit(link) }
    return
  }

  @spill()
  @unsorted = []
  while @runs.size > @budget.fanout() { @merge_pass() }

  var last_runs = copy @runs
  merge(@file, pop_runs(@file, edit last_runs, @budget.fanout()), visit)
}

fn Sorter.spill(edit self) {
  @unsorted.sort_by(link => link.order())
  start = @end
  file_changes.write_from(@file, start, (edit writer) => {
    for page in @unsorted.chunks(@budget.page_items()) { add_page(edit writer, page) }
    chains.push(edit writer, edit @runs, Run { start, end: writer.position() })
    @end = writer.position()
  })

  @unsorted.clear()
}

// Merges the runs in groups, which leaves fewer and longer ones.
fn Sorter.merge_pass(edit self) {
  var merged = Chain {}
  file_changes.write_from(@file, @end, (edit writer) => {
    while @runs.size > 0 {
      start = writer.position()
      var page = List<Link>()
      merge(@file, pop_runs(@file, edit @runs, @budget.fanout()), link => {
        if page.size == @budget.page_items() { add_page(edit writer, replace(edit page, [])) }
        page.push(link)
      })

      add_page(edit writer, page)
      chains.push(edit writer, edit merged, Run { start, end: writer.position() })
    }

    @end = writer.position()
  })

  @runs = merged
}

fn pop_runs(file: io.File, edit stack: Chain, most: Size) -> List<Run> {
  var runs = List<Run>()
  while runs.size < most and chains.pop<Run>(file, edit stack) is some(run) { runs.push(run) }
  runs
}

fn add_page(edit writer: Writer, page: [Link]) { _ = records.add_value(edit writer, copy page) }

// What's left of a run. The page is reversed, so that the next link is its last.
type RunReader { rest: Run, page: List<Link> = [] }

fn RunReader.next(edit self, file: io.File) -> Link? {
  if @page.is_empty() and @rest.start < @rest.end {
    @page = records.decode<List<Link>>(file, records.read(file, edit @rest.start))
    @page.reverse()
  }

  @page.pop()
}

data Head { link: Link, reader: Int }

fn comes_first(a: Head, b: Head) -> Bool { a.link.order() < b.link.order() }

fn merge<E>(file: io.File, runs: [Run], visit: fn(Link) fails E | io.Error | records.Damaged) {
  var readers = runs.map(run => RunReader { rest: run }), heads = Heap<Head>()
  for reader in 0..readers.size {
    if readers[reader].next(file) is some(link) { heads.push(Head { link, reader }, comes_first) }
  }

  while heads.peek() is some(head) {
    visit(head.link)
    reader = head.reader
    if readers[reader].next(file) is some(link) {
      heads.replace_first(Head { link, reader }, comes_first)
    } else {
      heads.pop(comes_first)
    }
  }
}
