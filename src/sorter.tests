import random
import system { FakeDisk }
import tasks

with Fs, Disk, FileInfo, FileControl = FakeDisk.new()

fn sort(links: [Link], memory: Int) -> List<Link> {
  var sorter = Sorter.new<Link>(".", Budget { memory }), sorted = List<Link>()
  for link in links { sorter.add(link) }
  sorter.each_in_order(link => sorted.push(link))
  sorted
}

fn is_in_order(a: Link, b: Link) -> Bool {
  if a.key != b.key { return a.key < b.key }
  first = a.value else return true
  b.value is some(second) and first <= second
}

fn check(links: [Link], memory: Int) {
  sorted = sort(links, memory)
  for i in 1..sorted.size { expect is_in_order(sorted[i - 1], sorted[i]) }

  var surplus = Map<Link, Int>()
  for link in links { surplus.get_or_insert(link, 0) += 1 }
  for link in sorted { surplus.get_or_insert(link, 0) -= 1 }
  expect surplus.all((_, count) => count == 0)
}

test "any links come back in order" (links: List<Link>) { check(links, 1024) }

test "runs are merged in one pass or several, with pages of one link or more" {
  (count, memory) = each((0, 1024), (4, 1024), (5, 1024), (17, 1024), (300, 1024), (7000, 800_000))
  var rng = random.new(count), links = List<Link>()
  for _ in 0..count {
    value: Int? = if rng.chance(0.2) { none } else { rng.between(-3, 3) }
    links.push(Link { key: rng.between(-20, 20), value })
  }

  check(links, memory)
  expect io.list_names(".").is_empty()
}

// Merging is left out, since the file's write buffer alone is larger than this limit.
test "memory doesn't grow with the number of links that are added" {
  tasks.isolated(limits: tasks.Limits { memory: 32 << 10 }, () => {
    var sorter = Sorter.new<Link>(".", Budget { memory: 1024 })
    for key in 0..20_000 { sorter.add(Link { key, value: none }) }
    expect sorter.runs.size == 4999
  })
}

data Countdown is Bytes { number: i128 }

Countdown is Sortable {
  fn order(self) -> i128 { -@number }
}

test "items of another type come back in their own order" {
  var sorter = Sorter.new<Countdown>(".", Budget { memory: 1024 }), sorted = List<i128>()
  for i in 0..50 {
    sorter.add(Countdown { number: i128(i * 7 % 50) * Int.max_value() })
  }

  sorter.each_in_order(item => sorted.push(item.number))
  expect sorted == List.filled_by(50, i => i128(49 - i) * Int.max_value())
}
