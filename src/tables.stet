// A table is a file with a record for each row, in the order that they were loaded. It has no
// index.
import bytes { Bytes }
import crc
import file_changes { Writer }
import io
import sha256 { Sha256 }
import ./budget { Budget }
import ./input_lines { BadLine, bad_lines_read, discard_line, good_lines_read, read_line }
import ./plane { Bounds }
import ./records
import ./shapes { Row, Shape }
import ./sorter { Link, Sorter }

// Tables with the same stamp are taken to have the same rows. The checksum is the start of their
// SHA-256, since rows can be chosen to give any CRC.
pub data Stamp is Bytes { rows: Size, checksum: u64 }

// A row's record begins with this, so that a scan doesn't have to decode its shape.
pub data Heading is Bytes { id: Int, bounds: Bounds }

// A table whose stamp has been read, but not its rows.
pub type UncheckedTable { file: io.File, end: Size, pub readonly stamp: Stamp }

// Only `checked` makes one, so its rows have been checked against its stamp.
pub type Table { file: io.File, end: Size, pub readonly stamp: Stamp }

pub data WrongKind {}

pub WrongKind is Shown {
  fn text(self) -> LogLine { "no line is good, so this looks like the wrong kind of file" }
}

pub data Loaded { stamp: Stamp, skipped: Size }

// Replaces the table at `path` with the input's rows. A bad line is passed to `on_bad`, and skipped
// if that returns. If it fails, the table is left alone.
pub fn save(
  path: Path,
  take input: io.Reader,
  scratch_folder: Path,
  budget: Budget,
  on_bad: fn(BadLine) fails BadLine | io.Error,
) -> Loaded {
  // The table is only finished once the input has ended.
  claim before records.seal(_, _) { last read_line returned none }
  claim if succeeds { records.seal returned _ }

  // Input with bad lines and no good one never replaces the table. No other is the wrong kind.
  claim before records.seal(_, _) { good_lines_read() > 0 or bad_lines_read() == 0 }
  claim if fails WrongKind(_) { good_lines_read() == 0 and bad_lines_read() > 0 }

  // Each good line's row is added before the next line is read, and no other row is.
  claim before add_row(_, _, row) { last read_line returned some(:row(found)) and row == found }
  claim before read_line(_, _) { add_row.calls.size == good_lines_read() }

  // Each line is counted as what it is.
  claim if succeeds {
    result.stamp.rows == good_lines_read() and result.skipped == bad_lines_read()
  }

  var stamp = Stamp { rows: 0, checksum: 0 }, skipped: Size = 0
  file_changes.save_by_writer(path, (edit writer) => {
    var ids = Sorter.new<Link>(scratch_folder, budget), hash = Sha256.new(), line_number = 0
    while read_line(edit input, line_number + 1) is some(line) {
      line_number += 1
      match take line {
        :row(row) => {
          add_row(edit writer, edit hash, row)
          stamp.rows += 1
          ids.add(Link { key: row.id, value: line_number })
        }
        :blank_or_comment => {}
        :bad(bad, is_unread) => {
          on_bad(bad)
          skipped += 1
          if is_unread { discard_line(edit input) }
        }
      }
    }

    if stamp.rows == 0 and skipped > 0 { fail WrongKind {} }

    check_unique(edit ids)
    stamp.checksum = checksum_of(hash)
    records.seal(edit writer, stamp)
  })

  Loaded { stamp, skipped }
}

fn add_row(edit writer: Writer, edit hash: Sha256, row: Row) {
  var contents = bytes.encode(Heading { id: row.id, bounds: row.shape.bounds() })
  bytes.encode_to(row.shape, edit contents)
  _ = records.add(edit writer, contents)
  hash.add(contents)
}

// Each link is an id and the number of its line.
fn check_unique(edit ids: Sorter<Link>) {
  var previous: (Int, Int)? = none
  ids.each_in_order(link => {
    line = link.value else panic("every id is added with its line")
    if previous is some((id, first_line)) and id == link.key {
      fail BadLine { line, column: none, problem: "id {id} is already used on line {first_line}" }
    }

    previous = (link.key, line)
  })
}

// Returns none if there's no such table.
pub fn open(path: Path) -> UncheckedTable? {
  (file, stamp, end) = try records.open_sealed<Stamp>(path)
  UncheckedTable { file, end, stamp }
}

// This reads every row, since each record's checksum would be good even in a file that's part one
// table and part another.
pub fn UncheckedTable.check_rows(self) {
  // The first releases made their stamps from a CRC.
  var hash = Sha256.new(), old_checksum: u64 = 0
  records.each_before(@file, @end, (_, contents) => {
    hash.add(contents)
    old_checksum = crc.crc64(old_checksum, contents)
  })

  if not [checksum_of(hash), old_checksum].has(@stamp.checksum) { fail records.damaged(@file) }
}

pub fn UncheckedTable.checked(take self) -> Table {
  @check_rows()
  UncheckedTable { file, end, stamp } = take self
  Table { file, end, stamp }
}

fn checksum_of(hash: Sha256) -> u64 { hash.digest().load_le64(0) }

// Passes on each row's offset and heading.
pub fn Table.scan<E>(self, visit: fn(Size, Heading) fails E | io.Error | records.Damaged) {
  records.each_before(@file, @end, (offset, contents) => visit(offset, @heading_in(contents)))
}

// Where a row is, and how many bytes it has.
pub data Extent { offset: Size, size: Size }

// Passes on each row's id and extent.
pub fn Table.scan_extents<E>(self, visit: fn(Int, Extent) fails E | io.Error | records.Damaged) {
  records.each_before(@file, @end, (offset, contents) => {
    visit(@heading_in(contents).id, Extent { offset, size: contents.size })
  })
}

fn Table.heading_in(self, contents: [u8]) -> Heading {
  var at = 0
  bytes.try_decode_at<Heading>(contents, edit at) else fail records.damaged(@file)
}

// The offset comes from a scan.
pub fn Table.row_at(self, offset: Size) -> Row {
  var next = offset, at = 0
  contents = records.read(@file, edit next)
  heading = bytes.try_decode_at<Heading>(contents, edit at) else fail records.damaged(@file)
  Row { id: heading.id, shape: records.decode<Shape>(@file, contents[at..]) }
}
