// Runs a join, and commits it a tile at a time.
//
// The tiles, the stack of those that are waiting and the pairs so far are all chains in one work
// file. A step appends to that file, syncs it, and then replaces a small checkpoint that points
// into it. What lies past the checkpoint's end was never committed, and the next step cuts it off.
import bytes { Bytes }
import crc
import file_changes { Writer }
import io
import ./budget { Budget }
import ./chains { Chain }
import ./partition
import ./plane { Distance }
import ./records
import ./results { Question, Summary, Tally }
import ./sorter { Link, Sorter }
import ./store { Store }
import ./tile_join { Inputs, Pair, Tile }

pub data Checkpoint is Bytes {
  question: Question,
  work_end: Size = 0,
  waiting: Chain = Chain {},
  pairs: Chain = Chain {},
  tally: Tally = Tally {},

  // A random number, which the work file begins with too. It makes each join's work unlike any
  // other's, whatever their rows, and it's the only check on a checkpoint that has no checksum.
  work_tag: Int? = none,

  // The CRC-64 of the work, up to its end. Unlike the tag, it shows a file that begins as this
  // join's work and goes on as another's. Only an older release leaves out either field.
  work_checksum: u64? = none,
}

pub type Progress = unfinished(Checkpoint) | finished(Summary)

// Carries on from the last commit, if that was for the same tables, and pauses after `max_tiles`.
pub fn run(db: Store, distance: Distance, memory: Budget, max_tiles: Int?) -> Progress {
  // Finished tiles are only thrown away once their result is on disk.
  claim before remove_work(_, _) {
    results.save returned _ or Store.current_result returned some(_)
  }

  _lock = db.lock()
  both = db.checked_tables()
  question = both.question_at(distance)
  inputs = Inputs {
    roads: take both.roads,
    buildings: take both.buildings,
    distance,
    budget: memory,
  }

  progress = match db.current_result(question) {
    some(done) => Progress.finished(done.summary)
    none => work_through(db, inputs, question, max_tiles)
  }

  if progress is :finished(_) { remove_work(db, distance) }
  progress
}

fn work_through(db: Store, inputs: Inputs, question: Question, max_tiles: Int?) -> Progress {
  // All that has been written is synced before a checkpoint can point at it.
  claim before save_checkpoint(_, _) {
    after file_changes.Writer.add(_, _) returned _ { file_changes.Writer.sync returned _ }
  }

  // A checkpoint ends where the synced work does, so the next step cuts none of that off.
  claim before save_checkpoint(_, saved) {
    last file_changes.Writer.sync(writer) returned _ and saved.work_end == writer.position()
  }

  // There's no result while a tile is waiting, or from work that was for another question.
  claim before finish(_, _, _, last_commit) {
    last_commit.waiting.size == 0 and last_commit.question == question
  }

  work = io.open_to_write(db.join_path(question.distance, :work))
  var checkpoint = match current_checkpoint(db, question) {
    some(saved) => resume(saved, work)
    none => start(db, work, inputs, question)
  }

  joined_before = checkpoint.tally.joined
  while checkpoint.waiting.size > 0 {
    if checkpoint.tally.joined - joined_before == max_tiles { return :unfinished(checkpoint) }
    commit(db, work, edit checkpoint, (edit writer, edit next) => {
      next.do_next_tile(edit writer, work, inputs)
    })
  }

  :finished(finish(db, work, inputs, checkpoint))
}

fn start(db: Store, work: io.File, inputs: Inputs, question: Question) -> Checkpoint {
  // A checkpoint for other tables has to go before its work does, as they may be loaded again.
  claim before commit(_, _, _, _) {
    io.remove(db.join_path(question.distance, :checkpoint)) returned _
  }

  io.remove(db.join_path(question.distance, :checkpoint))

  tag = Random.below(Int.max_value())
  var checkpoint = Checkpoint { question, work_tag: tag, work_checksum: 0 }
  commit(db, work, edit checkpoint, (edit writer, edit next) => {
    _ = records.add_value(edit writer, tag)
    next.queue(edit writer, partition.first_tiles(edit writer, inputs))
  })

  checkpoint
}

// Every record of another join's work would have a good checksum, and so would those of a copy of
// this one that went on differently. So all that's been committed is checked as a whole.
fn resume(saved: Checkpoint, work: io.File) -> Checkpoint {
  if work.size() < saved.work_end { fail records.damaged(work) }
  if saved.work_tag is some(tag) and tag != records.read_value<Int>(work, 0) {
    fail records.damaged(work)
  }

  found = extend_checksum(0, work, 0, saved.work_end)
  if saved.work_checksum is some(expected) and expected != found { fail records.damaged(work) }
  Checkpoint { ..saved, work_checksum: found }
}

// Given the checksum of the work up to `start`, returns the one up to `end`.
fn extend_checksum(earlier: u64, work: io.File, start: Size, end: Size) -> u64 {
  var checksum = earlier
  work.read_with(start, end - start, chunk => checksum = crc.crc64(checksum, chunk))
  checksum
}

// Makes all of a step durable, or none of it.
fn commit(
  db: Store,
  work: io.File,
  edit checkpoint: Checkpoint,
  step: fn(edit Writer, edit Checkpoint) fails io.Error | records.Damaged,
) {
  step_start = checkpoint.work_end
  file_changes.write_from(work, step_start, (edit writer) => {
    step(edit writer, edit checkpoint)
    writer.sync()
    checkpoint.work_end = writer.position()
  })

  earlier = checkpoint.work_checksum else panic("starting and resuming both give it a checksum")
  checkpoint.work_checksum = extend_checksum(earlier, work, step_start, checkpoint.work_end)
  save_checkpoint(db, checkpoint)
}

fn save_checkpoint(db: Store, checkpoint: Checkpoint) {
  path = db.join_path(checkpoint.question.distance, :checkpoint)
  file_changes.save_by_writer(path, (edit writer) => records.seal(edit writer, checkpoint))
}

// A tile that lacks roads or buildings has no pairs, so it's left out.
fn Checkpoint.queue(edit self, edit writer: Writer, tiles: [Tile]) {
  for tile in reverse tiles {
    if tile.roads.size > 0 and tile.buildings.size > 0 {
      chains.push(edit writer, edit @waiting, tile)
    }
  }
}

fn Checkpoint.do_next_tile(edit self, edit writer: Writer, work: io.File, inputs: Inputs) {
  tile = chains.pop<Tile>(work, edit @waiting) else panic("a tile is waiting")
  is_crowded = tile.is_crowded(inputs.budget)
  if is_crowded and partition.split(edit writer, work, tile, inputs.budget) is some((low, high)) {
    @queue(edit writer, [low, high])
    @tally.split += 1
    return
  }

  var pairs = chains.Builder.new<Pair>(@pairs, inputs.budget.page_items())
  tile_join.join_tile(inputs, work, tile, pair => pairs.add(edit writer, pair))
  @pairs = pairs.flush(edit writer)
  @tally.pairs = @pairs.size
  @tally.joined += 1
  @tally.in_blocks += Int(is_crowded)
}

fn finish(db: Store, work: io.File, inputs: Inputs, checkpoint: Checkpoint) -> Summary {
  var links = Sorter.new<Link>(db.folder, inputs.budget)
  chains.each_item<Pair>(work, checkpoint.pairs, pair => {
    links.add(Link { key: pair.building, value: pair.road })
  })

  inputs.buildings.scan((_, heading) => links.add(Link { key: heading.id, value: none }))
  path = db.join_path(inputs.distance, :result)
  results.save(path, edit links, checkpoint.question, checkpoint.tally)
}

// Removes a join's files, without reading them, since they may be damaged.
pub fn drop(db: Store, distance: Distance) {
  _lock = db.lock()
  remove_work(db, distance)
  io.remove(db.join_path(distance, :result))
}

fn remove_work(db: Store, distance: Distance) {
  // A crash in between mustn't leave a checkpoint that points at nothing.
  claim before io.remove(path, _) {
    path == db.join_path(distance, :checkpoint)
      or io.remove(db.join_path(distance, :checkpoint)) returned _
  }

  io.remove(db.join_path(distance, :checkpoint))
  io.remove(db.join_path(distance, :work))
}

// Returns none if nothing has been committed for these tables.
pub fn progress_of(db: Store, question: Question) -> Progress? {
  // A running join saves its result before it removes its checkpoint, so this order finds one.
  claim before results.read_summary(_) { current_checkpoint returned _ }

  checkpoint = current_checkpoint(db, question)
  saved = results.read_summary(db.join_path(question.distance, :result))
  if saved is some(summary) and summary.question == question { return :finished(summary) }
  :unfinished(try checkpoint)
}

fn current_checkpoint(db: Store, question: Question) -> Checkpoint? {
  claim if succeeds and result is some(saved) { saved.question == question }

  path = db.join_path(question.distance, :checkpoint)
  (_, checkpoint, _) = try records.open_sealed<Checkpoint>(path)
  if checkpoint.question == question { checkpoint } else { none }
}
