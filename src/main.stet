// The command line of shapejoin.
import cli
import file_changes
import io
import system
import unix { Stderr }
import ./budget { Budget, default_budget }
import ./finished
import ./input_lines { BadLine, bad_lines_read, read_line }
import ./join { Progress }
import ./partition
import ./plane { Distance }
import ./records
import ./results
import ./schedule
import ./sorter
import ./store { Store, TableName }
import ./survey
import ./tables { Stamp }
import ./tile_join

// Finds every building within a given distance of a road, in tables too large for memory.
type Command =
  // replace the roads or buildings
  | load(store: cli.File, side: TableName, file: cli.FileOrDash, Load)
  | join(store: cli.File, Join)          // find the near pairs, or carry on finding them
  | report(store: cli.File, Within)      // print a finished join as CSV
  | schedule(store: cli.File, Schedule)  // list the near buildings along each road, as CSV
  | status(store: cli.File)              // describe the tables and joins
  | drop(store: cli.File, Within)        // remove a join

data Load {
  memory: Budget = default_budget,  // keep within about this much memory
  skip_bad: Bool,                   // leave out bad lines, and name each on standard error
}

data Join {
  within: Distance,                 // the greatest distance that counts as near
  memory: Budget = default_budget,  // keep within about this much memory
  max_tiles: Size?,                 // pause after joining this many tiles
}

data Within {
  within: Distance,  // the distance that was given to join
}

data Schedule {
  within: Distance,                 // the distance that was given to join
  gap: Distance?,                   // list stretches of buildings that are at most this far apart
  memory: Budget = default_budget,  // keep within about this much memory
}

Command is cli.Cli
Load is cli.Cli { memory as "--memory SIZE", skip_bad as "--skip-bad" }
Join is cli.Cli { within as "--within DISTANCE", memory as "--memory SIZE" }

Schedule is cli.Cli {
  within as "--within DISTANCE", gap as "--gap DISTANCE", memory as "--memory SIZE"
}

Within is cli.Cli { within as "--within DISTANCE" }

fn table_line(which: TableName, stamp: Stamp?) -> Text {
  rows = stamp?.rows else return "{which.name}: not loaded"
  "{which.name}: {rows.with_noun("shape", "shapes")}"
}

fn load_line(which: TableName, loaded: tables.Loaded) -> Text {
  shapes = table_line(which, loaded.stamp)
  if loaded.skipped == 0 { return shapes }
  "{shapes}, {loaded.skipped.with_noun("bad line", "bad lines")} skipped"
}

fn tiles_text(tally: results.Tally) -> Text {
  joined = tally.joined.with_noun("tile", "tiles")
  "{joined} joined ({tally.in_blocks.with_commas()} in blocks), {tally.split.with_commas()} split"
}

fn join_line(distance: Distance, progress: Progress) -> Text {
  match progress {
    :unfinished(checkpoint) => {
      waiting = checkpoint.waiting.size.with_commas()
      "within {distance}: unfinished, {waiting} waiting; {tiles_text(checkpoint.tally)}"
    }
    :finished(summary) => {
      pairs = summary.tally.pairs.with_noun("pair", "pairs")
      unaffected = summary.unaffected.with_noun("unaffected building", "unaffected buildings")
      "within {distance}: {pairs}, {unaffected}; {tiles_text(summary.tally)}"
    }
  }
}

// Unlike `Console.print`, this fails if the line can't be written, so main chooses the exit code.
fn print_line(line: Str) { io.with_stdout(add => add("{line}\n")) }

// Unlike `Log.line`, this fails if it can't write, so that no line is skipped without being named.
fn name_skipped(bad: BadLine) {
  if Stderr.write("shapejoin: skipped {describe_line(bad)}\n") is :failed(reason) {
    fail io.Error { path: "standard error", reason }
  }
}

fn load(folder: Path, which: TableName, file: Path?, options: Load) {
  // The ids are sorted within the memory that was asked for.
  claim before sorter.Sorter.new(_, limit) { limit == options.memory }

  // Each bad line is named before the next line is read, and no other is. That takes the option.
  claim before name_skipped(bad) {
    options.skip_bad and last read_line returned some(:bad(found, _)) and bad == found
  }

  claim before read_line(_, _) { name_skipped.calls.size == bad_lines_read() }

  // No table is finished with a bad line that the user wasn't told about.
  claim before records.seal(_, _) {
    Stderr.write.calls.size == bad_lines_read() and not Stderr.write returned :failed(_)
  }

  input = io.reader_or_stdin(file)
  loaded = store.open_or_create(folder).load(which, input, options.memory, bad => {
    if options.skip_bad { name_skipped(bad) } else { fail bad }
  })

  print_line(load_line(which, loaded))
}

spec fn Join.are_in(self, inputs: tile_join.Inputs) -> Bool {
  inputs.budget == @memory and inputs.distance == @within
}

fn run_join(folder: Path, options: Join) {
  // Each stage is given the memory and the distance that were asked for.
  claim before partition.first_tiles(_, inputs) { options.are_in(inputs) }
  claim before partition.split(_, _, _, limit) { limit == options.memory }
  claim before tile_join.join_tile(inputs, _, _, _) { options.are_in(inputs) }
  claim before sorter.Sorter.new(_, limit) { limit == options.memory }

  progress = join.run(store.open(folder), options.within, options.memory, options.max_tiles)
  print_line(join_line(options.within, progress))
}

fn report(folder: Path, distance: Distance) {
  // What's printed is a result for this distance, and for the tables as they were just read.
  claim before results.Result.write_csv(done, _) {
    question = done.summary.question
    question.distance == distance
      and (any store.Store.open_table(_, which) returned opened {
        which is :roads and opened.stamp == question.roads
      })
      and any store.Store.open_table(_, which) returned opened {
        which is :buildings and opened.stamp == question.buildings
      }
  }

  done = finished.open_result(store.open(folder), distance)
  io.with_stdout(add => done.write_csv(add))
}

fn print_schedule(folder: Path, options: Schedule) {
  // What's measured is a join at this distance, and its type says that its tables match its result.
  claim before survey.each_line(measured, _, _, _) { measured.distance() == options.within }
  claim before sorter.Sorter.new(_, limit) { limit == options.memory }

  // It takes no lock, and only opens a file for writing if that has no name.
  claim never uses files except [
    files.read,
    file_changes.create_unnamed,
    file_changes.write_from,
    file_changes.Writer.add,
  ]

  joined = finished.open_with_tables(store.open(folder), options.within)
  io.with_stdout(add => match options.gap {
    some(gap) => schedule.write_stretches(joined, gap, folder, options.memory, add)
    none => schedule.write_lines(joined, folder, options.memory, add)
  })
}

fn progress_at(db: Store, distance: Distance, roads: Stamp?, buildings: Stamp?) -> Progress? {
  join.progress_of(db, results.Question.new(distance, try roads, try buildings))
}

fn status(folder: Path) {
  db = store.open(folder)

  // Each table is read once, so that a load meanwhile can't make the lines disagree.
  (roads, buildings) = (db.stamp(:roads), db.stamp(:buildings))
  print_line(table_line(:roads, roads))
  print_line(table_line(:buildings, buildings))
  for distance in db.join_distances() {
    print_line(match progress_at(db, distance, roads, buildings) {
      some(progress) => join_line(distance, progress)
      none => "within {distance}: nothing is joined for these tables"
    })
  }
}

fn run(command: Command) {
  match command {
    :load(folder, which, file, options) => load(folder.path(), which, file.path(), options)
    :join(folder, options) => run_join(folder.path(), options)
    :report(folder, options) => report(folder.path(), options.within)
    :schedule(folder, options) => print_schedule(folder.path(), options)
    :status(folder) => status(folder.path())
    :drop(folder, options) => join.drop(store.open(folder.path()), options.within)
  }
}

fn describe_line(bad: BadLine) -> Text {
  column = bad.column else return "line {bad.line}: {bad.problem}"
  "line {bad.line}, column {column}: {bad.problem}"
}

fn main() -> u8 {
  command = cli.read<Command>("shapejoin") catch e { return cli.report(e) }
  run(command) catch e {
    return match e {
      BadLine(bad) => io.report(1, "shapejoin: {system.unquoted_line(describe_line(bad))}")
      tables.WrongKind(wrong) => io.report(1, "shapejoin: {wrong}")
      store.Refusal(refusal) => io.report(1, "shapejoin: {refusal}")
      records.Damaged(damage) => io.report(3, "shapejoin: {damage}")
      io.Error(error) => io.report(3, "shapejoin: {error}")
    }
  }

  0
}
