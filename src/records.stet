// Every file in a store is a series of records. A record is a header and then its contents. The
// header has the contents' size and checksum, and a checksum of its own that covers where it is in
// the file, so a damaged size is never believed and a record that has moved is never used.
import bytes { Anywhere, Bytes }
import crc
import file_changes { Writer }
import io

const header_size = 16

// Most rows fit in this many bytes, and then take only one read.
const first_read_size = 256

pub data Damaged { file: Text }

pub Damaged is Shown {
  fn text(self) -> LogLine { "{@file} is damaged" }
}

pub fn damaged(file: io.File) -> Damaged { Damaged { file: file.name } }

// Returns the record's offset.
pub fn add(edit writer: Writer, contents: [u8]) -> Size {
  at = writer.position()
  var header = [u8(0); header_size]
  header.store_le64(0, u64(contents.size))
  header.store_le32(8, crc.crc32c(0, contents))
  header.store_le32(12, header_checksum(header, at))
  writer.add(header)
  writer.add(contents)
  at
}

pub fn add_value<T: Bytes<Anywhere>>(edit writer: Writer, value: T) -> Size {
  add(edit writer, bytes.encode(value))
}

fn header_checksum(header: [u8], at: Size) -> u32 {
  crc.crc32c(crc.crc32c(0, u64(at).le_bytes()), header[..12])
}

// Returns the size, with its header, of the record that `start` begins.
fn record_size(file: io.File, start: [u8], at: Size) -> Size {
  if start.size < header_size or start.le32(12) != header_checksum(start, at) { fail damaged(file) }
  Size.of(i128(start.load_le64(0)) + header_size) else fail damaged(file)
}

fn checked_contents(file: io.File, record: [u8]) -> [u8] {
  if record.le32(8) != crc.crc32c(0, record[header_size..]) { fail damaged(file) }
  record[header_size..]
}

// Returns the contents of the record at `at`, and moves `at` past it.
pub fn read(file: io.File, edit at: Size) -> List<u8> {
  var buffer = [u8(0); first_read_size]
  start = buffer[..file.read_at(at, edit buffer)]
  size = record_size(file, start, at)
  record = if size <= start.size {
    copy start[..size]
  } else {
    file.read_exact(at, size) else fail damaged(file)
  }

  at += size
  copy checked_contents(file, record)
}

pub fn decode<T: Bytes<Anywhere> + Owned>(file: io.File, contents: [u8]) -> T {
  bytes.try_decode<T>(contents) else fail damaged(file)
}

pub fn read_value<T: Bytes<Anywhere> + Owned>(file: io.File, at: Size) -> T {
  var next = at
  decode<T>(file, read(file, edit next))
}

// Passes on the offset and the contents of each record that's before `end`.
pub fn each_before<E>(
  file: io.File,
  end: Size,
  visit: fn(Size, [u8]) fails E | Damaged | io.Error,
) {
  var reader = file.reader(max_bytes: end), at: Size = 0
  while at < end {
    _ = reader.fill(header_size)
    size = record_size(file, reader.buffered(), at)
    if reader.fill(size) < size { fail damaged(file) }
    visit(at, checked_contents(file, reader.buffered()[..size]))
    reader.skip(size)
    at += size
  }
}

// Ends a file with a record that sums it up, and then that record's offset.
pub fn seal<T: Bytes<Anywhere>>(edit writer: Writer, summary: T) {
  at = add_value(edit writer, summary)
  writer.add(u64(at).le_bytes())
}

// Returns a sealed file's summary, and where the records before it end.
pub fn read_seal<T: Bytes<Anywhere> + Owned>(file: io.File) -> (T, Size) {
  footer_at = Size.of(file.size() - 8) else fail damaged(file)
  footer = file.read_exact(footer_at, 8) else fail damaged(file)
  summary_at = Size.of(footer.load_le64(0)) else fail damaged(file)
  var next = summary_at
  contents = read(file, edit next)
  if next != footer_at { fail damaged(file) }
  (decode<T>(file, contents), summary_at)
}

// Returns the file too, or none if it's missing.
pub fn open_sealed<T: Bytes<Anywhere> + Owned>(path: Path) -> (io.File, T, Size)? {
  file = io.open(path) catch io.Error { reason: :missing, .. } { return none }
  (summary, end) = read_seal<T>(file)
  (file, summary, end)
}
