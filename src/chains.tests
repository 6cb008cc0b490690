import system { FakeDisk }

with Fs, Disk, FileInfo, FileControl = FakeDisk.new()

type Few = Int where 1 <= it <= 4

test "chains that share a file keep their own items" (
  items: List<(Bool, Int)>,
  page_items: Few,
  block_items: Few,
) {
  file = io.open_to_write("work")
  var chains = List<Chain>()
  file_changes.write_from(file, 0, (edit writer) => {
    var builders = List.filled_by(2, _ => Builder.new<Int>(Chain {}, page_items))
    for (is_second, item) in items { builders[Int(is_second)].add(edit writer, item) }
    for edit builder in builders {
      chains.push(builder.flush(edit writer))

      // This comes too late to be in the chain above.
      builder.add(edit writer, 99)
      _ = builder.flush(edit writer)
    }
  })

  for number, chain in chains {
    expected = items.filter(item => Int(item.0) == number).map(item => item.1).reversed()
    var blocks = List<List<Int>>()
    each_block<Int>(file, chain, block_items, (edit block) => blocks.push(copy block))
    expect blocks == expected.chunks(block_items).map(block => copy block)
    expect chain.size == expected.size
  }
}
