// Many growing lists can share one file that's only appended to. Each is a chain of pages, in which
// a page points at the one before it.
import bytes { Anywhere, Bytes }
import file_changes { Writer }
import io
import ./records

// Adding to a chain never changes a page, so an older Chain still has just its own items.
pub data Chain { last_page: Size? = none, size: Size = 0 }

data Page<T> { previous: Size?, items: List<T> }

Page<T: Bytes<For>> is Bytes

// Adds to a chain, and holds at most one page in memory.
pub type Builder<T> {
  chain: Chain,
  page_items: Int,
  pending: List<T> = [],
  pub readonly added: ProofOnly<List<T>> = proof_only([]),
}
  claim @pending.size < @page_items

pub fn Builder.new<T>(chain: Chain, page_items: Int) -> Builder<T> {
  require page_items >= 1

  Builder { chain, page_items }
}

pub fn Builder.add<T: Bytes<Anywhere>>(edit self, edit writer: Writer, take item: T) {
  // The item joins those that are pending, and they're either all kept or all written.
  claim if succeeds {
    items = old @pending + [item]
    (@chain == old @chain and @pending == items)
      or (@chain.has_new_page<T>(old @chain, items) and @pending.is_empty())
  }

  @added = proof_only(@added + [item])
  @pending.push(item)
  if @pending.size >= @page_items { @chain.add_page(edit writer, replace(edit @pending, [])) }
}

// Returns the chain, with everything that has been added.
pub fn Builder.flush<T: Bytes<Anywhere>>(edit self, edit writer: Writer) -> Chain {
  claim if succeeds { result == @chain and @pending.is_empty() }
  claim if succeeds {
    (result == old @chain and (old @pending).is_empty())
      or result.has_new_page<T>(old @chain, old @pending)
  }

  if not @pending.is_empty() { @chain.add_page(edit writer, replace(edit @pending, [])) }
  @chain
}

// Whether this is the earlier chain and one more page, which was written with just these items.
spec fn Chain.has_new_page<T: Bytes<Anywhere>>(self, earlier: Chain, items: [T]) -> Bool {
  @size == earlier.size + items.size and any records.add_value<Page<T>>(_, page) returned at {
    @last_page == at and page.previous == earlier.last_page and page.items == items
  }
}

fn Chain.add_page<T: Bytes<Anywhere>>(edit self, edit writer: Writer, take items: List<T>) {
  size = @size + items.size
  page = Page { previous: @last_page, items }
  self = Chain { last_page: records.add_value(edit writer, page), size }
}

// A chain whose pages have one item each is a stack.
pub fn push<T: Bytes<Anywhere>>(edit writer: Writer, edit stack: Chain, take item: T) {
  var builder = Builder.new<T>(stack, 1)
  builder.add(edit writer, item)
  stack = builder.chain
}

pub fn pop<T: Bytes<Anywhere> + Owned>(file: io.File, edit stack: Chain) -> T? {
  var page = records.read_value<Page<T>>(file, try stack.last_page)
  if page.items.size != 1 { panic("a stack is only added to by push") }
  stack = Chain { last_page: page.previous, size: stack.size - 1 }
  page.items.pop()
}

// Passes on a chain's items, newest first.
pub fn each_item<T: Bytes<Anywhere> + Owned, E>(
  file: io.File,
  chain: Chain,
  visit: fn(T) fails E | io.Error | records.Damaged,
) {
  var next = chain.last_page
  while next is some(at) {
    page = records.read_value<Page<T>>(file, at)
    for item in reverse page.items { visit(item) }
    next = page.previous
  }
}

// The same, in blocks of `block_items`, apart from a shorter last one.
pub fn each_block<T: Bytes<Anywhere> + Owned + Copy, E>(
  file: io.File,
  chain: Chain,
  block_items: Int,
  visit: fn(edit [T]) fails E | io.Error | records.Damaged,
) {
  require block_items >= 1

  var block = List<T>()
  block.reserve(min(block_items, chain.size))
  each_item<T>(file, chain, item => {
    // The prover can find this by itself, but only after a long search.
    invariant block.size < block_items

    block.push(item)
    if block.size == block_items {
      visit(edit block)
      block.clear()
    }
  })

  if not block.is_empty() { visit(edit block) }
}
