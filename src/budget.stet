// How much the engine may hold in memory at once.
import settings

// A box, with its share of the candidates and outlines that are held beside it, takes about this.
const bytes_per_item = 256

const max_page_items = 1024

pub data Budget { memory: Int where it >= 1024 }

pub const default_budget = Budget { memory: 64 << 20 }

pub Budget is Shown, FromText {
  misfit = "must be a size of at least 1K, such as 64M"

  fn text(self) -> Text {
    if @memory % (1 << 20) == 0 { "{@memory >> 20}M" } else { "{@memory}" }
  }

  fn read(text: Str) -> Budget? {
    memory = try settings.SizeBase.binary.parse_size(text)
    if memory >= 1024 { Budget { memory } } else { none }
  }
}

// How many boxes, pairs or corners fit in memory.
pub fn Budget.capacity(self) -> Int {
  claim result >= 4
  claim result * 256 <= @memory < (result + 1) * 256

  @memory / bytes_per_item
}

// How many items are written or read together. Pages and the fanout share the memory about evenly.
pub fn Budget.page_items(self) -> Int {
  claim result >= 1

  (@capacity().isqrt() / 2).clamp(1, max_page_items)
}

// How many tiles can be filled, or sorted runs merged, at once, with a page in memory for each.
pub fn Budget.fanout(self) -> Int {
  claim result >= 2
  claim result * @page_items() <= @capacity()

  @capacity() / @page_items()
}

// How many boxes are sampled to choose cuts. With fewer, chance could hide a cut that would help.
pub fn Budget.sample_size(self) -> Int {
  claim result >= 1024 and (result == 1024 or result <= @capacity())

  max(@capacity() / 4, 1024)
}

expect Budget.read("2K") == Budget { memory: 2048 }
expect Budget.read("1023") is none
expect Budget.read(default_budget.text()) == default_budget
