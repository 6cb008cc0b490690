import system { FakeDisk }

with Fs, Disk, FileInfo, FileControl = FakeDisk.new()

fn save(all: [List<u8>]) {
  file_changes.save_by_writer("file", (edit writer) => {
    for contents in all { _ = add(edit writer, contents) }
    seal(edit writer, all.size)
  })
}

fn read_back() -> List<List<u8>> {
  file = io.open("file")
  (count, end) = read_seal<Int>(file)
  var all = List<List<u8>>(), next: Size = 0
  each_before(file, end, (at, contents) => {
    expect at == next and read(file, edit next) == contents
    all.push(copy contents)
  })

  expect all.size == count
  all
}

test "records read back, in order and by offset" (all: List<List<u8>>) {
  save(all)
  expect read_back() == all
}

test "records around the size of one read, and far above it, read back" {
  all = [0, 239, 240, 241, 300_000].map(size => List.filled_by(size, i => u8.wrap(i)))
  save(all)
  expect read_back() == all
}

test "any changed byte, and any cut, is noticed" {
  save([[1, 2, 3], [4]])
  good = io.read("file")
  for at in 0..good.size {
    var changed = copy good
    changed[at] ^= 0x40
    for contents in [changed, copy good[..at]] {
      Fs.files["file"] = contents
      expect read_back() fails Damaged { file: "file" }
    }
  }
}

test "records that have changed places are noticed" {
  save([[1], [2]])
  good = io.read("file")
  Fs.files["file"] = concat([good[17..34], good[..17], good[34..]])
  expect read_back() fails Damaged { file: "file" }
}

test "bytes between a file's summary and its footer are noticed" {
  save([[1]])
  good = io.read("file")
  Fs.files["file"] = concat([good[..good.size - 8], "x", good[good.size - 8..]])
  expect read_back() fails Damaged { file: "file" }
}

test "a file that's cut in the middle of a record is noticed without its seal" {
  save([List.filled(1000, u8(7))])
  good = io.read("file")
  Fs.files["file"] = copy good[..each(10, 100, 1015)]
  var at: Size = 0
  expect read(io.open("file"), edit at) fails Damaged { file: "file" }
  expect each_before(io.open("file"), 1016, (_, _) => {}) fails Damaged { file: "file" }
}
