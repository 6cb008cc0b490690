// A store is a folder that holds a table of roads, a table of buildings, and their joins.
//
// One load or join runs at a time. Readers take no lock, since each file that they read is only
// ever replaced whole.
//
// Older releases' stores have the same marker, and still open. These are all the ways in which
// their files differ, and what deals with each:
// - A table's stamp may be a CRC of its rows, and not a SHA-256. `UncheckedTable.check_rows` takes
//   either.
// - A result's pages may be bare lists of links, with no question. `Result.each_page` reads both
//   forms, and `results.open` can only check such pages by their counts.
// - The join that made such a result didn't check its tables, so `finished.open_result` does.
// - A checkpoint may lack its work's checksum, or both that and its tag. `join.resume` checks what
//   there is, and gives it a checksum from then on.
//
// old_stores/ has two such stores, which end_to_end/older_stores.tests opens.
import file_changes
import io
import ./budget { Budget }
import ./input_lines { BadLine }
import ./plane { Distance }
import ./results { Question }
import ./tables { Loaded, Stamp, Table, UncheckedTable }

const marker_text = "shapejoin store, format 1"

pub type TableName = roads | buildings

pub type Refusal = not_a_store | busy | not_loaded(TableName) | not_joined(Distance)

pub Refusal is Shown {
  fn text(self) -> LogLine {
    match self {
      :not_a_store => "that folder isn't a store, and only load makes one, in a new or empty folder"
      :busy => "the store is busy with another load or join"
      :not_loaded(which) => "the {which.name} haven't been loaded"
      :not_joined(distance) => "there's no finished join of these tables within {distance}"
    }
  }
}

pub type Store { pub readonly folder: Path }

pub fn open(folder: Path) -> Store {
  path: Path = "{folder}/format"
  marker = io.read(path, marker_text.size) catch io.Error { reason: :missing | :too_large, .. } {
    fail Refusal.not_a_store
  }

  if marker != marker_text.bytes { fail Refusal.not_a_store }
  Store { folder }
}

pub fn open_or_create(folder: Path) -> Store {
  file_changes.claim_folder(
    folder,
    "format",
    marker_text,
  ) catch io.Error { reason: :not_empty, .. } {
    fail Refusal.not_a_store
  }

  Store { folder }
}

// Keeps other writers out until the lock is dropped, and tidies up after one that was killed.
pub fn Store.lock(self) -> io.Lock {
  // A killed writer may have saved a file and not yet made the name durable, and this run may build
  // on that.
  claim if succeeds { io.sync(@folder) returned _ }

  lock = io.lock("{@folder}/", wait: 0s) catch io.Error { reason: :busy, .. } { fail Refusal.busy }
  _ = file_changes.remove_temps(@folder)
  io.sync(@folder)
  lock
}

fn Store.table_path(self, which: TableName) -> Path { "{@folder}/{which.name}.table" }

pub fn Store.load(
  self,
  which: TableName,
  take input: io.Reader,
  budget: Budget,
  on_bad: fn(BadLine) fails BadLine | io.Error,
) -> Loaded {
  _lock = @lock()
  tables.save(@table_path(which), input, @folder, budget, on_bad)
}

pub fn Store.stamp(self, which: TableName) -> Stamp? { tables.open(@table_path(which))?.stamp }

pub fn Store.open_table(self, which: TableName) -> UncheckedTable {
  tables.open(@table_path(which)) else fail Refusal.not_loaded(which)
}

pub data Tables { roads: Table, buildings: Table }

// Reads both tables in full.
pub fn Store.checked_tables(self) -> Tables {
  Tables { roads: @open_table(:roads).checked(), buildings: @open_table(:buildings).checked() }
}

// The question that a join of these tables at this distance answers.
pub fn Tables.question_at(self, distance: Distance) -> Question {
  Question.new(distance, @roads.stamp, @buildings.stamp)
}

// Each distance has a join of its own.
pub type JoinFile = checkpoint | work | result

pub fn Store.join_path(self, distance: Distance, file: JoinFile) -> Path {
  "{@folder}/within-{distance}.{file.name}"
}

// Returns the finished join, unless it was of other tables.
pub fn Store.current_result(self, question: Question) -> results.Result? {
  claim if succeeds and result is some(done) { done.summary.question == question }

  results.open(@join_path(question.distance, :result), question)
}

// The distances that have any files, in order.
pub fn Store.join_distances(self) -> List<Distance> {
  var distances = io.list_names(@folder).filter_map(name => distance_in(name)).sorted()
  distances.dedup()
  distances
}

fn distance_in(file_name: Str) -> Distance? {
  (digits, extension) = (try file_name.strip_prefix("within-")).cut('.')
  _ = try JoinFile.from_name(try extension)
  Distance.of(try digits.to_int())
}
