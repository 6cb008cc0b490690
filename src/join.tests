import system { FakeDisk }
import ./budget { default_budget }
import ./store { Refusal, load_text }

with Fs, Disk, FileInfo, FileControl = FakeDisk.new()

fn loaded_store() -> Store {
  db = store.open_or_create("db")
  for which in store.TableName.all { load_text(db, which, "1 POINT (0 0)") }
  db
}

test "nothing changes a store while another command holds it" {
  db = loaded_store()
  _lock = db.lock()
  expect load_text(db, :roads, "1 POINT (0 0)") fails Refusal.busy
  expect run(db, 5, default_budget, none) fails Refusal.busy
  expect drop(db, 5) fails Refusal.busy
}

test "a join that was paused by a release with no work tags carries on" {
  db = loaded_store()
  :unfinished(paused) = run(db, 5, default_budget, 0) else panic("a tile is waiting")
  save_checkpoint(db, Checkpoint { ..paused, work_tag: none, work_checksum: none })
  expect run(db, 5, default_budget, none) is :finished(summary) and summary.tally.pairs == 1
}

test "a checkpoint with no checksum still refuses work that has another tag" {
  db = loaded_store()
  :unfinished(paused) = run(db, 5, default_budget, 0) else panic("a tile is waiting")
  tag = paused.work_tag else panic("a new join has a tag")
  save_checkpoint(db, Checkpoint { ..paused, work_tag: tag ^ 1, work_checksum: none })
  expect run(db, 5, default_budget, 0) fails records.Damaged { file: "db/within-5.work" }
}

test "the next writer removes a temporary file that a killed one left" {
  db = store.open_or_create("db")
  _ = file_changes.create_temp("db")
  expect io.list_names("db").size == 2

  drop(db, 5)
  expect io.list_names("db") == ["format"]
}
