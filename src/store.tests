import system { FakeDisk }
import tasks

with Fs, Disk, FileInfo, FileControl = FakeDisk.new()

// Loads a table from text, and refuses a bad line.
pub fn load_text(db: Store, which: TableName, rows: Str) {
  io.save("input", rows)
  _ = db.load(which, io.reader("input"), budget.default_budget, bad => { fail bad })
}

test "a folder with a huge file that's named like the marker is refused in small memory" {
  io.make_folders("mine")
  io.save("mine/format", "{each("", marker_text)}{"x".repeat(1 << 20)}")
  may_create = each(false, true)
  expect tasks.isolated(limits: tasks.Limits { memory: 256 << 10 }, () => {
    _ = if may_create { open_or_create("mine") } else { open("mine") }
  }) fails Refusal.not_a_store
}
