// Sorts more items than fit in memory, by merging sorted runs from a file that has no name.
import bytes { Anywhere, Bytes }
import file_changes { Writer }
import io
import ./budget { Budget }
import ./chains { Chain }
import ./records

// An item has to be small and of a fixed size, since memory is counted in items.
pub trait Sortable: Bytes<Anywhere> + Plain {
  type Order: Ordered
  order(self) -> Self.Order
}

// Links sort by key and then by value, and one with no value comes first.
pub data Link is Bytes { key: Int, value: Int? }

pub Link is Sortable {
  fn order(self) -> (Int, Bool, Int) {
    match @value {
      some(value) => (@key, true, value)
      none => (@key, false, 0)
    }
  }
}

// A stretch of the file that holds pages of items, in order.
data Run is Bytes { start: Size, end: Size }

pub type Sorter<T: Sortable> {
  budget: Budget,
  file: io.File,
  end: Size = 0,
  runs: Chain = Chain {},  // This stack is in the file too, since it grows with the input.
  unsorted: List<T> = [],
}
  claim @unsorted.size <= @budget.capacity()

pub fn Sorter.new<T: Sortable>(folder: Path, budget: Budget) -> Sorter<T> {
  Sorter { budget, file: file_changes.create_unnamed(folder) }
}

pub fn Sorter.add(edit self, item: T) {
  if @unsorted.size == @budget.capacity() { @spill() }
  @unsorted.push(item)
}

// Passes on every item that was added, in order.
pub fn Sorter.each_in_order<T: Sortable, E>(
  edit self,
  visit: fn(T) fails E | io.Error | records.Damaged,
) {
  // A merge holds a page of each of its runs.
  claim before merge(_, runs, _) { runs.size <= (old @budget).fanout() }

  if @runs.size == 0 {
    @unsorted.sort_by(item => item.order())
    for item in @unsorted { visit(item) }
    return
  }

  @spill()
  @unsorted = []
  while @runs.size > @budget.fanout() { @merge_pass() }

  var last_runs = copy @runs
  merge<T>(@file, pop_runs(@file, edit last_runs, @budget.fanout()), visit)
}

fn Sorter.spill(edit self) {
  @unsorted.sort_by(item => item.order())
  start = @end
  file_changes.write_from(@file, start, (edit writer) => {
    for page in @unsorted.chunks(@budget.page_items()) { add_page(edit writer, page) }
    chains.push(edit writer, edit @runs, Run { start, end: writer.position() })
    @end = writer.position()
  })

  @unsorted.clear()
}

// Merges the runs in groups, which leaves fewer and longer ones.
fn Sorter.merge_pass(edit self) {
  var merged = Chain {}
  file_changes.write_from(@file, @end, (edit writer) => {
    while @runs.size > 0 {
      start = writer.position()
      var page = List<T>()
      merge<T>(@file, pop_runs(@file, edit @runs, @budget.fanout()), item => {
        if page.size == @budget.page_items() { add_page(edit writer, replace(edit page, [])) }
        page.push(item)
      })

      add_page(edit writer, page)
      chains.push(edit writer, edit merged, Run { start, end: writer.position() })
    }

    @end = writer.position()
  })

  @runs = merged
}

fn pop_runs(file: io.File, edit stack: Chain, most: Size) -> List<Run> {
  var runs = List<Run>()
  while runs.size < most and chains.pop<Run>(file, edit stack) is some(run) { runs.push(run) }
  runs
}

fn add_page<T: Sortable>(edit writer: Writer, page: [T]) {
  _ = records.add_value(edit writer, copy page)
}

// What's left of a run. The page is reversed, so that the next item is its last.
type RunReader<T: Sortable> { rest: Run, page: List<T> = [] }

fn RunReader.next(edit self, file: io.File) -> T? {
  if @page.is_empty() and @rest.start < @rest.end {
    @page = records.decode<List<T>>(file, records.read(file, edit @rest.start))
    @page.reverse()
  }

  @page.pop()
}

data Head<T> { item: T, reader: Int }

fn comes_first<T: Sortable>(a: Head<T>, b: Head<T>) -> Bool { a.item.order() < b.item.order() }

fn merge<T: Sortable, E>(
  file: io.File,
  runs: [Run],
  visit: fn(T) fails E | io.Error | records.Damaged,
) {
  var readers = runs.map(run => RunReader<T> { rest: run }), heads = Heap<Head<T>>()
  for reader in 0..readers.size {
    if readers[reader].next(file) is some(item) { heads.push(Head { item, reader }, comes_first) }
  }

  while heads.peek() is some(head) {
    visit(head.item)
    reader = head.reader
    if readers[reader].next(file) is some(item) {
      heads.replace_first(Head { item, reader }, comes_first)
    } else {
      heads.pop(comes_first)
    }
  }
}
